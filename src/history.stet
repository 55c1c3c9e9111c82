// The steps that a repair has accepted, and taking back those that were reported by mistake.
import json { Json }
import ./guide { Guide }
import ./refusal { Refusal }
import ./repair { Repair }
import ./step { Step }
import ./tray { Label, Place }

// A step's position in its repair's history, counted from 1.
pub type Number = Int where it >= 1

pub type Numbers = List<Number>
  where 1 <= it.size <= 50 and it.all(number => it.count(other => other == number) == 1),
    "must be 1 to 50 different numbers"

pub type Reason = Text where 1 <= it.size <= 200

pub data TakenBack { at: Moment, reason: Reason }

// `place` is the one that the step's reply gave.
pub data Entry { step: Step, place: Place?, at: Moment, taken_back: TakenBack? = none }
pub Entry is Json

// Whether this is `before` with the one edit that an entry ever gets.
pub fn Entry.only_marks(self, before: Entry) -> Bool {
  Entry { ..self, taken_back: none } == before
}

// Why steps can't be taken back.
pub type Objection =
  | closed
  | unknown_step(Int)
  | already_taken_back(Int)
  | step_depends(number: Int, refusal: Refusal)

// Returns a code for programs and a message for people.
pub fn Objection.explain(self) -> (Text, Text) {
  match self {
    :closed => Refusal.closed.explain()
    :unknown_step(number) => ("unknown_step", "This repair's history has no step {number}.")
    :already_taken_back(number) => ("already_taken_back", "Step {number} was already taken back.")
    :step_depends(number, refusal) =>
      ("step_depends", "Step {number} would have been refused: {refusal.explain().1}")
  }
}

// Makes the repair what it would be had these steps never been reported, and returns the sets that
// this puts back in the tray. `origin` is the repair as it was before the first of the entries.
pub fn take_back(
  edit repair: Repair,
  guide: Guide,
  take origin: Repair,
  entries: [Entry],
  numbers: [Number],
) -> List<Label> {
  if repair.status is not :open { fail Objection.closed }
  for number in numbers {
    if number > entries.size { fail Objection.unknown_step(number) }
  }

  for number in numbers {
    if entries[number - 1].taken_back is not none { fail Objection.already_taken_back(number) }
  }

  var replayed = origin
  for at, entry in entries {
    if entry.taken_back is none and not numbers.has(at + 1) {
      _ = replayed.apply(guide, entry.step) catch e { fail Objection.step_depends(at + 1, e) }
    }
  }

  repair.correct_to(replayed, last_places(entries))
}

// A step that was taken back counts too, since its reply still said where the screws lay.
fn last_places(entries: [Entry]) -> Map<Label, Place> {
  var places = Map<Label, Place>()
  for entry in entries {
    if entry.step.tray_label() is some(label) and entry.place is some(place) {
      places[label] = place
    }
  }

  places
}
