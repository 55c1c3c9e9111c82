// Each step, in words for a technician.
import ./guide { Guide }
import ./step { OnFasteners, Step }
import ./tray { Place }

// The step has to be one that's allowed under this guide.
pub fn instruction(guide: Guide, step: Step, place: Place?) -> Text {
  holder = if place is some(it) {
    "tray {it.tray}, compartment {it.compartment}"
  } else {
    "the bin"
  }

  match step {
    :add_target(on) => "Mark {on.part} as bad."
    :drop_target(on) => "Mark {on.part} as good."
    :unfasten(on) => "Take {counted(guide, on)} out of {on.part}, and put in {holder}."
    :seize(on) => "Mark {counted(guide, on)} of {on.part} as seized."
    :free(on) => "Free {counted(guide, on)} of {on.part}."
    :drill_out(on) => "Drill the seized {counted(guide, on)} out of {on.part}."
    :lose(on) => "Write off {counted(guide, on)} from {holder}."
    :remove(on) => "Take off {on.part}. {guide.parts[on.part].instructions}".trim()
    :replace(on) => "Exchange {on.part} for a new {guide.parts[on.part].part_number}."
    :fit_seal(on) => "Fit a new {on.seal} ({guide.seals[on.seal].part_number})."
    :refit(on) => "Put {on.part} back on."
    :fasten(on) => "Fasten {on.part} with {counted(guide, on)} from {holder}."
    :fasten_new(on) => "Fasten {on.part} with new {counted(guide, on)}."
    :pass_test(on) | :fail_test(on) => "Run the {on.test} test. {guide.tests[on.test]}".trim()
    :finish => "Finish the repair."
    :abandon => "Abandon the repair."
  }
}

fn counted(guide: Guide, on: OnFasteners) -> Text {
  "{on.fastener} ({on.count} x {guide.parts[on.part].fasteners[on.fastener].part_number})"
}
