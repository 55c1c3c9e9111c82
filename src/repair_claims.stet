// What `Repair.apply` claims of every step, in the order of the rules in NOTES.md. In each of
// these, `self` is the repair after the step, and `is_accepted` is false if the step was refused.
part of repair

// Rule 1, Rule 2: no part is taken to have come off or gone back, unless the step reports just
// that.
spec fn Repair.moves_only_reported_part(self, before: Repair, step: Step) -> Bool {
  every id: Id {
    if @appliance.is_off(id) != before.appliance.is_off(id) {
      match step {
        :remove(on) => on.part == id and @appliance.is_off(id)
        :refit(on) => on.part == id and not @appliance.is_off(id)
        else => false
      }
    }
  }
}

// Rule 1: a part comes off only when it's free, and one that's free is never refused.
spec fn Repair.takes_off_just_free_parts(
  self,
  before: Repair,
  guide: Guide,
  step: Step,
  is_accepted: Bool,
) -> Bool {
  was_free = every id: Id {
    if @appliance.is_off(id) and not before.appliance.is_off(id) {
      guide.parts.get(id) is some(part) and before.appliance.is_free(id, part)
    }
  }

  is_allowed = if before.status is :open
      and step is :remove(on)
      and guide.parts.get(on.part) is some(part) {
    if before.appliance.is_free(on.part, part) { is_accepted and @appliance.is_off(on.part) }
  }

  was_free and is_allowed
}

// Rule 2: a part goes back only if it's good, and it buries no target. The way to unfinished work,
// which Appliance keeps clear, isn't swapped for another.
spec fn Repair.covers_no_unfinished_work(self, before: Repair, guide: Guide) -> Bool {
  @appliance.keeps_ways_of(before.appliance) and every id: Id {
    if before.appliance.is_off(id) and not @appliance.is_off(id) {
      not @targets.has(id) and covering.buries_none(guide, before.appliance, @targets, id)
    }
  }
}

// Rule 2: a target is unfinished work until it's dropped, or replaced while it's off.
spec fn Repair.tracks_targets(
  self,
  before: Repair,
  guide: Guide,
  step: Step,
  is_accepted: Bool,
) -> Bool {
  is_added = if is_accepted and step is :add_target(on) { @targets.has(on.part) }
  is_replaced = if is_accepted and step is :replace(on) { @has_replaced(before, guide, on.part) }
  others_stay = every target in before.targets {
    @targets.has(target) or (step is :drop_target(on) | :replace(on) and on.part == target)
  }

  is_added and is_replaced and others_stay
}

// The new part is counted, and adds its tests.
spec fn Repair.has_replaced(self, before: Repair, guide: Guide, id: Id) -> Bool {
  @appliance.is_off(id)
    and before.targets.has(id)
    and not @targets.has(id)
    and @new_parts.get(id) is some(times)
    and times == min((before.new_parts.get(id) else 0) + 1, Int.max_value())
    and guide.parts.get(id) is some(part)
    and every test in part.tests { @checklist.tests.get(test) == Outcome.due }
}

// Rule 3: the counts of a set of fasteners change only by a step that names it, and by the number
// that it reports.
spec fn Repair.counts_fasteners(
  self,
  before: Repair,
  guide: Guide,
  step: Step,
  is_accepted: Bool,
) -> Bool {
  named_set_moves = if is_accepted and step.report() is some((move, on)) {
    @has_moved(before, guide, move, on)
  }

  others_stay = every part: Id {
    every fastener: Id {
      step.names(part, fastener)
        or @appliance.tally(part, fastener) == before.appliance.tally(part, fastener)
    }
  }

  named_set_moves and others_stay
}

// Just the reported number have moved. A set that was never touched starts as its guide says.
spec fn Repair.has_moved(self, before: Repair, guide: Guide, move: Move, on: OnFasteners) -> Bool {
  guide.parts.get(on.part) is some(part)
    and part.fasteners.get(on.fastener) is some(fastener)
    and @appliance.tally(on.part, on.fastener) is some(tally)
    and tally.is_after(
      before.appliance.tally(on.part, on.fastener) else Tally(fastener),
      move,
      on.count,
    )
}

// Rule 4: a seal is owed from when it's disturbed or spoiled until a new one is fitted.
spec fn Repair.tracks_seals(
  self,
  before: Repair,
  guide: Guide,
  step: Step,
  is_accepted: Bool,
) -> Bool {
  // Taking a part off adds each of its seals and their tests.
  removal_disturbs = every id: Id {
    if @appliance.is_off(id) and not before.appliance.is_off(id) {
      guide.parts.get(id) is some(part)
        and every seal in part.seals { @checklist.owes(guide, seal) }
    }
  }

  stays_owed = every seal in before.checklist.broken_seals {
    @checklist.broken_seals.has(seal) or (step is :fit_seal(on) and on.seal == seal)
  }

  // A seal that's owed can be fitted. Each one that's fitted is counted, and nothing else is.
  can_be_fitted = if before.status is :open and step is :fit_seal(on) {
    is_accepted == before.checklist.broken_seals.has(on.seal)
  }

  is_counted = if is_accepted and step is :fit_seal(on) {
    @checklist.counts_one_more(before.checklist, on.seal)
  } else {
    identical(@checklist.new_seals, before.checklist.new_seals)
  }

  // A seal can be spoiled just while it's new and a part that has it is off. It's then owed again.
  can_be_spoiled = if before.status is :open and step is :spoil_seal(on) {
    is_accepted
      == (not before.checklist.broken_seals.has(on.seal)
        and any id, part in guide.parts { part.seals.has(on.seal) and before.appliance.is_off(id) })
  }

  is_owed_again = if is_accepted and step is :spoil_seal(on) { @checklist.owes(guide, on.seal) }

  // A part goes back only if its seals are new.
  refit_waits = every id: Id {
    if before.appliance.is_off(id) and not @appliance.is_off(id) {
      guide.parts.get(id) is some(part)
        and every seal in part.seals { not @checklist.broken_seals.has(seal) }
    }
  }

  removal_disturbs
    and stays_owed
    and can_be_fitted
    and is_counted
    and can_be_spoiled
    and is_owed_again
    and refit_waits
}

// Rule 4, Rule 8: a test is owed until it's reported to have passed.
spec fn Repair.tracks_tests(self, before: Repair, step: Step, is_accepted: Bool) -> Bool {
  none_is_dropped = every test, _ in before.checklist.tests { @checklist.tests.has(test) }
  passes_by_report = every test, outcome in @checklist.tests {
    if outcome is :passed {
      before.checklist.tests.get(test) == Outcome.passed
        or (step is :pass_test(on) and on.test == test)
    }
  }

  // Opening the appliance makes every test due again, and none passes until it's together. A
  // failure that's reported undoes an earlier pass.
  follows_step = if is_accepted {
    match step {
      :unfasten(_) | :drill_out(_) | :remove(_) => @checklist.are_all_due()
      :pass_test(_) => @appliance.is_together()
      :fail_test(on) => @checklist.tests.get(on.test) == Outcome.failed
      else => true
    }
  }

  none_is_dropped and passes_by_report and follows_step
}

// Rule 5: a step that puts fasteners in the tray or takes some out names their compartment.
spec fn Repair.names_compartment(self, before: Repair, step: Step, place: Place?) -> Bool {
  match step {
    :unfasten(on) => place == @trays.place((on.part, on.fastener))
    :fasten(on) | :lose(on) =>
      place is not none and place == before.trays.place((on.part, on.fastener))
    else => place is none
  }
}

// Rule 11: marking a part or lifting its mark changes nothing else, and no other step changes a
// mark.
spec fn Repair.tracks_marks(
  self,
  before: Repair,
  guide: Guide,
  step: Step,
  is_accepted: Bool,
) -> Bool {
  is_separate = match step {
    :leave_on(_) | :allow_off(_) => identical(self, Repair { ..before, left_on: @left_on })
    else => @left_on == before.left_on
  }

  // Any of the guide's parts can be marked. It's listed once, after those marked before it.
  can_be_marked = if before.status is :open and step is :leave_on(on) {
    is_accepted == guide.parts.has(on.part)
      and @left_on
        == if not is_accepted or before.left_on.has(on.part) {
          before.left_on
        } else {
          before.left_on + [on.part]
        }
  }

  can_be_lifted = if before.status is :open and step is :allow_off(on) {
    is_accepted == before.left_on.has(on.part)
      and if is_accepted { @left_on == before.left_on.filter(id => id != on.part) }
  }

  is_separate and can_be_marked and can_be_lifted
}

// Rule 12: only `finish` and `abandon` close a repair, and a closed one takes no step.
spec fn Repair.closes_as_reported(self, before: Repair, step: Step, is_accepted: Bool) -> Bool {
  if is_accepted {
    before.status is :open and match step {
      :finish => @status is :finished
      :abandon => @status is :abandoned
      else => @status is :open
    }
  }
}
