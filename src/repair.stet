// One repair. Every step goes through `Repair.apply`, whether it's reported, replayed or planned.
part repair_claims

import server/store
import ./appliance { Appliance }
import ./checklist { Checklist, Outcome }
import ./covering
import ./guide { Guide, Id, Part }
import ./refusal { Refusal }
import ./step { OnFasteners, Step }
import ./tally { Move, Tally }
import ./tray { Label, Place, Trays, TraySize }

pub type Status = open | finished | abandoned

pub type Repair {
  pub readonly status: Status = :open,
  pub readonly targets: List<Id> = [],           // The bad parts that have yet to be replaced.
  pub readonly new_parts: Map<Id, Int> = Map(),  // How many times each has been replaced.
  pub readonly appliance: Appliance = Appliance(),
  pub readonly checklist: Checklist = Checklist(),
  pub readonly trays: Trays,
  pub readonly left_on: List<Id> = [],  // The marked parts, oldest mark first. They may be off.
}
  // Rule 5: a set of fasteners has a compartment exactly while some of it is loose.
  claim every (part, fastener), _ in @trays.slots {
    @appliance.tally(part, fastener) is some(tally) and tally.in_tray > 0
  }
  claim every part, work in @appliance.work {
    every fastener, tally in work.tallies {
      tally.in_tray == 0 or @trays.slots.has((part, fastener))
    }
  }
  // Rule 3: a finished repair has every part on, and every removed fastener counted back in or
  // replaced.
  claim if @status is :finished {
    every _, work in @appliance.work {
      not work.is_off
        and every _, tally in work.tallies { tally.removed == tally.counted_back + tally.replaced }
    }
  }
  // Rule 4: it owes no part, seal or test.
  claim if @status is :finished {
    @targets.is_empty()
      and @checklist.broken_seals.is_empty()
      and every _, outcome in @checklist.tests { outcome is :passed }
  }

pub Repair is store.Row

pub fn Repair.new(tray_size: TraySize) -> Repair {
  claim every guide: Guide { result.follows(guide) }

  Repair { trays: Trays(tray_size) }
}

// Its targets, its ways in and its counts are this guide's.
pub spec fn Repair.follows(self, guide: Guide) -> Bool {
  @appliance.follows(guide) and every target in @targets { guide.parts.has(target) }
}

// Takes a step, and returns the compartment that its fasteners went into or came out of. A repair
// has to be given the same guide at every step.
pub fn Repair.apply(edit self, guide: Guide, step: Step) -> Place? {
  claim if fails { identical(self, old self) }
  claim if (old self).follows(guide) { @follows(guide) }

  // These are in repair_claims.stet, under the rule in NOTES.md that each one keeps.
  claim @moves_only_reported_part(old self, step)
  claim @takes_off_just_free_parts(old self, guide, step, succeeds)
  claim @covers_no_unfinished_work(old self, guide)
  claim @tracks_targets(old self, guide, step, succeeds)
  claim @counts_fasteners(old self, guide, step, succeeds)
  claim @tracks_seals(old self, guide, step, succeeds)
  claim @tracks_tests(old self, step, succeeds)
  claim if succeeds { @names_compartment(old self, step, result) }
  claim @tracks_marks(old self, guide, step, succeeds)
  claim @closes_as_reported(old self, step, succeeds)

  // Rule 5: a set keeps its compartment for as long as it has one.
  claim @trays.has_moved_nothing_since(old @trays)

  if @status is not :open { fail Refusal.closed }

  earlier_place = @place_for(step)
  match step {
    :add_target(on) => @add_target(guide, on.part)
    :drop_target(on) => @drop_target(on.part)
    :leave_on(on) => @leave_on(guide, on.part)
    :allow_off(on) => @allow_off(on.part)
    :unfasten(on) => @move_fasteners(guide, :unfasten, on)
    :seize(on) => @move_fasteners(guide, :seize, on)
    :free(on) => @move_fasteners(guide, :free, on)
    :drill_out(on) => @move_fasteners(guide, :drill_out, on)
    :lose(on) => @move_fasteners(guide, :lose, on)
    :remove(on) => @remove(guide, on.part)
    :replace(on) => @replace(guide, on.part)
    :fit_seal(on) => @checklist.fit_seal(on.seal)
    :spoil_seal(on) => @spoil_seal(guide, on.seal)
    :refit(on) => @refit(guide, on.part)
    :fasten(on) => @move_fasteners(guide, :fasten, on)
    :fasten_new(on) => @move_fasteners(guide, :fasten_new, on)
    :pass_test(on) => @record_test(on.test, true)
    :fail_test(on) => @record_test(on.test, false)
    :finish => @finish()
    :abandon => @status = :abandoned
  }

  earlier_place else @place_for(step)
}

pub spec fn Repair.differs_only_in_trays(self, other: Repair) -> Bool {
  // A new field won't compile until it's listed here.
  Repair { status, targets, new_parts, appliance, checklist, trays: _, left_on } = other
  @status == status
    and identical(@targets, targets)
    and identical(@new_parts, new_parts)
    and identical(@appliance, appliance)
    and identical(@checklist, checklist)
    and identical(@left_on, left_on)
}

// Becomes `corrected` in all but its compartments, where real screws lie. Returns the sets that
// this puts back in the tray.
pub fn Repair.correct_to(
  edit self,
  take corrected: Repair,
  reported: Map<Label, Place>,
) -> List<Label> {
  claim @differs_only_in_trays(old corrected)
  claim @trays.has_moved_nothing_since(old @trays)

  var trays = @trays
  returning = trays.hold_only(Set.of(corrected.trays.slots.keys()), reported)
  self = Repair { ..corrected, trays }
  returning
}

fn Repair.place_for(self, step: Step) -> Place? { @trays.place(try step.tray_label()) }

fn find_part(guide: Guide, id: Id) -> read Part {
  guide.parts.get(id) else fail Refusal.unknown_part(id)
}

fn Repair.add_target(edit self, guide: Guide, id: Id) {
  proved require @status is :open

  _ = find_part(guide, id)
  @targets.push_unique(id)
}

fn Repair.drop_target(edit self, id: Id) {
  proved require @status is :open

  if not @targets.has(id) { fail Refusal.not_a_target(id) }
  @targets.retain(target => target != id)
}

fn Repair.leave_on(edit self, guide: Guide, id: Id) {
  _ = find_part(guide, id)
  @left_on.push_unique(id)
}

fn Repair.allow_off(edit self, id: Id) {
  if not @left_on.has(id) { fail Refusal.not_left_on(id) }
  @left_on.retain(marked => marked != id)
}

fn Repair.move_fasteners(edit self, guide: Guide, move: Move, on: OnFasteners) {
  proved require @status is :open

  claim @trays.has_moved_nothing_since(old @trays)
  claim if (old self).follows(guide) { @follows(guide) }
  claim if succeeds { @has_moved(old self, guide, move, on) }
  claim if succeeds and move is :unfasten | :drill_out { @checklist.are_all_due() }
  claim @checklist.only_adds_to(old @checklist)

  part = find_part(guide, on.part)
  tally = @appliance.move_fasteners(on.part, part, on.fastener, move, on.count)
  label = (on.part, on.fastener)
  if tally.in_tray > 0 { @trays.hold(label) } else { @trays.release(label) }
  if not tally.are_all_in() { @checklist.forget_outcomes() }
}

fn Repair.remove(edit self, guide: Guide, id: Id) {
  proved require @status is :open

  claim if (old self).follows(guide) { @follows(guide) }
  claim if succeeds { @checklist.are_all_due() }
  claim @checklist.only_adds_to(old @checklist)

  part = find_part(guide, id)
  @appliance.remove(id, part)
  @checklist.forget_outcomes()
  @checklist.disturb_all(guide, part.seals)
}

fn Repair.replace(edit self, guide: Guide, id: Id) {
  proved require @status is :open

  claim if succeeds { @has_replaced(old self, guide, id) }
  claim @checklist.only_adds_to(old @checklist)

  part = find_part(guide, id)
  if not @appliance.is_off(id) { fail Refusal.part_is_on(id) }
  @drop_target(id)
  @new_parts.increment(id)
  @checklist.require_all(part.tests)
}

fn Repair.spoil_seal(edit self, guide: Guide, seal: Id) {
  proved require @status is :open

  is_exposed = guide.parts.any((id, part) => @appliance.is_off(id) and part.seals.has(seal))
  if @checklist.broken_seals.has(seal) or not is_exposed { fail Refusal.no_new_seal(seal) }
  @checklist.disturb_all(guide, [seal])
}

fn Repair.refit(edit self, guide: Guide, id: Id) {
  proved require @status is :open

  claim if fails { identical(self, old self) }
  claim identical(self, Repair { ..old self, appliance: @appliance })
  claim @appliance.keeps_ways_of(old @appliance)
  claim if (old self).follows(guide) { @follows(guide) }
  claim every other: Id {
    @appliance.is_off(other) == ((old @appliance).is_off(other) and (fails or other != id))
  }

  claim every other: Id {
    every name: Id {
      @appliance.tally(other, name) == (old @appliance).tally(other, name)
    }
  }

  claim if succeeds {
    not @targets.has(id)
      and covering.buries_none(guide, old @appliance, @targets, id)
      and guide.parts.get(id) is some(part)
      and every seal in part.seals { not @checklist.broken_seals.has(seal) }
  }

  part = find_part(guide, id)
  if not @appliance.is_off(id) { fail Refusal.part_is_on(id) }
  if @targets.has(id) { fail Refusal.not_replaced(id) }
  for seal in part.seals {
    if @checklist.broken_seals.has(seal) { fail Refusal.needs_seal(seal) }
  }

  if covering.target_behind(guide, @appliance, @targets, id) is some(target) {
    fail Refusal.would_cover(id, target)
  }

  @appliance.refit(id)
}

fn Repair.record_test(edit self, test: Id, passed: Bool) {
  proved require @status is :open

  if not @appliance.is_together() { fail Refusal.not_together }
  @checklist.record(test, passed)
}

fn Repair.finish(edit self) {
  proved require @status is :open

  if @targets.first() is some(target) { fail Refusal.not_replaced(target) }
  if @checklist.broken_seals.keys().first() is some(seal) { fail Refusal.needs_seal(seal) }
  if not @appliance.is_together() { fail Refusal.not_together }
  if @checklist.tests_to_run().first() is some(test) { fail Refusal.needs_test(test) }

  @status = :finished
}
