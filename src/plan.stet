// The steps from where a repair stands to its end. A plan is never saved, so it can't go stale.
import ./guide { Count, Guide, Id }
import ./repair { Repair }
import ./search
import ./step { OnFasteners, OnPart, OnSeal, OnTest, Step }
import ./tally { Move, Tally }
import ./tray { Place }

pub data Planned { step: Step, place: Place? }

pub type Plan {
  pub readonly steps: List<Planned> = [],
  pub readonly end: Repair,  // The repair as it will be after those steps.
  pub readonly is_best: Bool,
}

// Rule 11: no step loosens a marked part or takes it off, unless an earlier one has lifted its
// mark.
spec fn respects_marks(steps: [Planned], left_on: [Id]) -> Bool {
  every at, planned in steps {
    if planned.step.part_opened() is some(part) and left_on.has(part) {
      any earlier in 0..at { steps[earlier].step is :allow_off(on) and on.part == part }
    }
  }
}

// It begins with the `earlier` steps, and the rest loosen or take off only these parts.
spec fn Plan.only_opens(self, parts: [Id], earlier: [Planned]) -> Bool {
  @steps.size >= earlier.size
    and (every at, planned in earlier { @steps[at] == planned })
    and every at in earlier.size..@steps.size {
      if @steps[at].step.part_opened() is some(part) { parts.has(part) }
    }
}

pub fn Plan.new(guide: Guide, repair: Repair) -> Plan {
  // Rule 6: it panics sooner than return a plan that stops short. That it never has to is only
  // tested.
  claim if repair.status is :open {
    result.end.status is :finished and result.steps.last()?.step == Step.finish
  }

  claim respects_marks(result.steps, repair.left_on)

  if repair.status is not :open { return Plan { end: repair, is_best: true } }

  route = search.best_route(guide, repair.appliance, repair.targets, repair.left_on)
  var plan = Plan { end: repair, is_best: route.is_best }

  // The route has a marked part only if there's no way round. That's said before any work begins.
  plan.lift_marks(guide, route.parts.filter(part => repair.left_on.has(part)))
  plan.take_all_off(guide, route.parts)
  plan.finish(guide, repair.targets)
  plan
}

fn Plan.lift_marks(edit self, guide: Guide, parts: [Id]) {
  claim @only_opens([], old @steps)
  claim every part in parts {
    any planned in @steps { planned.step is :allow_off(on) and on.part == part }
  }

  for part in parts { @add(guide, :allow_off(OnPart { part })) }
}

fn Plan.take_all_off(edit self, guide: Guide, parts: [Id]) {
  claim @only_opens(parts, old @steps)

  for part in parts { @take_off(guide, part) }
}

fn Plan.finish(edit self, guide: Guide, targets: [Id]) {
  claim @only_opens([], old @steps)
  claim @end.status is :finished and @steps.last()?.step == Step.finish

  for part in targets { @add(guide, :replace(OnPart { part })) }
  for part in @end.appliance.way_back() { @put_back(guide, part) }
  for test in @end.checklist.tests_to_run() { @add(guide, :pass_test(OnTest { test })) }
  @add(guide, :finish)
}

// The tests that its steps run.
pub fn Plan.tests_run(self) -> List<Id> {
  @steps.filter_map(it => if it.step is :pass_test(on) { on.test } else { none })
}

// Rehearses each step under the rules that a real one has to pass, so that a mistake in planning
// can't reach a technician.
fn Plan.add(edit self, guide: Guide, take step: Step) {
  place = @end.apply(guide, step) catch _ { panic("a planned step breaks a rule") }
  @steps.push(Planned { step, place })
}

fn Plan.take_off(edit self, guide: Guide, part: Id) {
  claim @only_opens([part], old @steps)

  for name, _ in guide.parts[part].fasteners {
    if @all_that_can(guide, part, name, :unfasten) is some(on) { @add(guide, :unfasten(on)) }
    if @all_that_can(guide, part, name, :drill_out) is some(on) { @add(guide, :drill_out(on)) }
  }

  @add(guide, :remove(OnPart { part }))
}

fn Plan.put_back(edit self, guide: Guide, part: Id) {
  claim @only_opens([], old @steps)

  // It may only have lost some screws, before one seized and the plan went another way.
  if @end.appliance.is_off(part) {
    for seal in guide.parts[part].seals {
      if @end.checklist.broken_seals.has(seal) { @add(guide, :fit_seal(OnSeal { seal })) }
    }

    @add(guide, :refit(OnPart { part }))
  }

  for name, _ in guide.parts[part].fasteners {
    if @all_that_can(guide, part, name, :fasten) is some(on) { @add(guide, :fasten(on)) }
    if @all_that_can(guide, part, name, :fasten_new) is some(on) { @add(guide, :fasten_new(on)) }
  }
}

// The fasteners of one set that a move applies to, if there are any.
fn Plan.all_that_can(self, guide: Guide, part: Id, fastener: Id, move: Move) -> OnFasteners? {
  tally = @end.appliance.tally(part, fastener) else Tally(guide.parts[part].fasteners[fastener])
  OnFasteners { part, fastener, count: try Count.of(tally.available(move)) }
}
