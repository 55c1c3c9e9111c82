// What a technician is shown of a repair.
import json { Json }
import ./checklist { Outcome }
import ./guide { Guide, Id, PartNumber }
import ./plan { Plan }
import ./repair { Repair }
import ./replacements { Replacement }
import ./step { Step }
import ./tray { Place }
import ./wording

// How things stand.
pub data Progress {
  targets: List<Id>,
  left_on: List<Id>,
  parts_off: List<Id>,
  fasteners: List<FastenerCount>,
  seals_to_replace: List<Id>,
  tests: Map<Id, Outcome>,
}

pub Progress is Json

pub data FastenerCount {
  part: Id,
  fastener: Id,
  part_number: PartNumber,
  removed: Int,
  counted_back: Int,
  replaced: Int,
  in_tray: Int,
  to_replace: Int,
  seized: Int,
  place: Place?,
}

pub fn progress(guide: Guide, repair: Repair) -> Progress {
  Progress {
    targets: repair.targets,
    left_on: repair.left_on,
    parts_off: repair.appliance.way_back().filter(part => repair.appliance.is_off(part)).reversed(),
    fasteners: fastener_counts(guide, repair),
    seals_to_replace: repair.checklist.broken_seals.keys(),
    tests: repair.checklist.tests,
  }
}

fn fastener_counts(guide: Guide, repair: Repair) -> List<FastenerCount> {
  var counts = List<FastenerCount>()
  for part, work in repair.appliance.work {
    for fastener, tally in work.tallies {
      counts.push(FastenerCount {
        part,
        fastener,
        part_number: guide.parts[part].fasteners[fastener].part_number,
        removed: tally.removed,
        counted_back: tally.counted_back,
        replaced: tally.replaced,
        in_tray: tally.in_tray,
        to_replace: tally.gone,
        seized: tally.seized,
        place: repair.trays.place((part, fastener)),
      })
    }
  }

  counts
}

// The steps that are left, and all the replacements and tests of a repair that goes to plan.
pub data Outlook {
  is_best: Bool,
  steps: List<Instruction>,
  replacements: List<Replacement>,
  tests: List<FinalTest>,
}

pub Outlook is Json

// `step` is the body to send once it's done.
pub data Instruction { text: Text, step: Step, place: Place? }

// A test that has passed is due again if one of the steps runs it.
pub data FinalTest { test: Id, instructions: Text, outcome: Outcome }

pub fn outlook(guide: Guide, repair: Repair) -> Outlook {
  // Rule 8: someone who skips the tests that are shown as passed skips none that the plan has them
  // run.
  claim every shown in result.tests {
    every next in result.steps {
      if next.step is :pass_test(on) and on.test == shown.test { shown.outcome is not :passed }
    }
  }

  plan = Plan(guide, repair)
  texts = wording.texts(guide, plan.steps)
  to_run = plan.tests_run()
  Outlook {
    is_best: plan.is_best,
    steps: List.filled_by(texts.size, at => {
      Instruction { text: texts[at], step: plan.steps[at].step, place: plan.steps[at].place }
    }),
    replacements: replacements.list(guide, repair, plan.end),
    tests: plan.end.checklist.tests.map((test, _) => {
      so_far = repair.checklist.tests.get(test) else :due
      outcome = if so_far is :passed and to_run.has(test) { Outcome.due } else { so_far }
      FinalTest { test, instructions: guide.tests[test], outcome }
    }),
  }
}
