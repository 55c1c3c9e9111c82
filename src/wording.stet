// Each step of a plan, in words for a technician.
import ./guide { Guide, Id }
import ./plan { Planned }
import ./step { OnFasteners, Step }
import ./tray { Place }

// A part's instructions may say what to do first, such as draining it. So they come before any of
// its fasteners is loosened, as well as when it's taken off.
pub fn texts(guide: Guide, steps: [Planned]) -> List<Text> {
  var started = Set<Id>(), lines = List<Text>()
  for planned in steps {
    line = instruction(guide, planned.step, planned.place)
    if planned.step is :unfasten(on) | :drill_out(on) and started.add(on.part) {
      lines.push(briefing(guide, on.part) + line)
    } else {
      lines.push(line)
    }
  }

  lines
}

fn briefing(guide: Guide, part: Id) -> Text {
  words = guide.parts[part].instructions.trim()
  if words.is_empty() { "" } else { "Read this before you loosen {part}: {words}\n" }
}

fn instruction(guide: Guide, step: Step, place: Place?) -> Text {
  holder = if place is some(it) {
    "tray {it.tray}, compartment {it.compartment}"
  } else {
    "the bin"
  }

  match step {
    :allow_off(on) => "The repair can't be finished with every marked part on. Allow {on.part} off."
    :unfasten(on) => "Move the {counted(guide, on)} from {on.part} to {holder}."
    :drill_out(on) => "Drill the seized {counted(guide, on)} out of {on.part}."
    :remove(on) => "Take off {on.part}. {guide.parts[on.part].instructions}".trim()
    :replace(on) => "Exchange {on.part} for a new {guide.parts[on.part].part_number}."
    :fit_seal(on) => "Fit a new {on.seal} ({guide.seals[on.seal].part_number})."
    :refit(on) => "Put {on.part} back on."
    :fasten(on) => "Fasten {on.part} with the {counted(guide, on)} from {holder}."
    :fasten_new(on) => "Fasten {on.part} with the new {counted(guide, on)}."
    :pass_test(on) => "Run the {on.test} test. {guide.tests[on.test]}".trim()
    :finish => "Finish the repair."
    :leave_on(_)
      | :add_target(_)
      | :drop_target(_)
      | :seize(_)
      | :free(_)
      | :lose(_)
      | :spoil_seal(_)
      | :fail_test(_)
      | :abandon => panic("a plan never asks for this step")
  }
}

fn counted(guide: Guide, on: OnFasteners) -> Text {
  "{on.fastener} ({on.count} x {guide.parts[on.part].fasteners[on.fastener].part_number})"
}
