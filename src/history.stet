// The steps that a repair has accepted, and taking back those that were reported by mistake.
import json { Json }
import ./guide { Guide }
import ./refusal { Refusal }
import ./repair { Repair, Status }
import ./step { Step }
import ./tray { Label, Place }

// A step's position in its repair's history, counted from 1.
pub type Number = Int where it >= 1

pub type Numbers = List<Number>
  where 1 <= it.size <= 50 and it.all(number => it.count(other => other == number) == 1),
    "must be 1 to 50 different numbers"

pub type Reason = Text where 1 <= it.size <= 200

pub data TakenBack { at: Moment, reason: Reason }

// `place` is the one that the step's reply gave.
pub data Entry { step: Step, place: Place?, at: Moment, taken_back: TakenBack? = none }
pub Entry is Json

pub fn Entry.as_taken_back(take self, taken_back: TakenBack) -> Entry {
  require @taken_back is none

  Entry { ..self, taken_back }
}

// Whether this is `before` with the one edit that an entry ever gets.
pub fn Entry.only_takes_back(self, before: Entry) -> Bool {
  Entry { ..self, taken_back: none } == before
}

// Only a history's last step can be one, since an abandoned repair takes no more.
pub fn Entry.is_standing_abandon(self) -> Bool { @step is :abandon and @taken_back is none }

// Why steps can't be taken back.
pub type Objection =
  | closed
  | unknown_step(Int)
  | already_taken_back(Int)
  | step_depends(number: Int, refusal: Refusal)

// Returns a code for programs and a message for people.
pub fn Objection.explain(self) -> (Text, Text) {
  match self {
    :closed => Refusal.closed.explain()
    :unknown_step(number) => ("unknown_step", "This repair's history has no step {number}.")
    :already_taken_back(number) => ("already_taken_back", "Step {number} was already taken back.")
    :step_depends(number, refusal) =>
      ("step_depends", "Step {number} would have been refused: {refusal.explain().1}")
  }
}

// Only claims call this, since they can't call a method that edits.
fn after_step(repair: Repair, guide: Guide, step: Step) -> Repair? {
  var next = copy repair
  _ = next.apply(guide, step) catch _ { return none }
  next
}

// What the steps that stand make of `origin`, less those in `left_out`. It's none if the rules
// refuse one in its turn.
spec fn replay(guide: Guide, origin: Repair, entries: [Entry], left_out: [Number]) -> Repair? {
  last = entries.last() else return origin
  before = try replay(guide, origin, entries[..entries.size - 1], left_out)
  if last.taken_back is not none or any number in left_out { number == entries.size } {
    return before
  }

  after_step(before, guide, last.step)
}

// Rule 12: a finished repair never changes, and an abandoned one changes only by taking back its
// abandon.
spec fn may_change(status: Status, entries: [Entry], numbers: [Number]) -> Bool {
  match status {
    :open => true
    :finished => false
    :abandoned => entries.last() is some(last)
      and last.step is :abandon
      and last.taken_back is none
      and any number in numbers { number == entries.size }
  }
}

// Makes the repair what it would be had these steps never been reported, and returns the sets that
// this puts back in the tray. `origin` is the repair as it was before the first of the entries.
pub fn take_back(
  edit repair: Repair,
  guide: Guide,
  origin: Repair,
  entries: [Entry],
  numbers: [Number],
) -> List<Label> {
  // Rule 10: the repair becomes just what its standing steps make it, if the rules allow them.
  claim succeeds
    == (may_change(old repair.status, entries, numbers)
      and (every number in numbers {
        entries.get(number - 1) is some(entry) and entry.taken_back is none
      })
      and replay(guide, origin, entries, numbers) is not none)
  claim if fails {
    identical(repair, old repair)
  } else {
    replay(guide, origin, entries, numbers) is some(it) and repair.differs_only_in_trays(it)
  }

  claim (fails Objection.closed) == not may_change(old repair.status, entries, numbers)

  // The step that's named is the first that would have been refused.
  claim if fails Objection.step_depends(number, _) {
    1 <= number <= entries.size
      and replay(guide, origin, entries[..number - 1], numbers) is not none
      and replay(guide, origin, entries[..number], numbers) is none
  }

  claim if succeeds and origin.follows(guide) { repair.follows(guide) }

  // Rule 5: screws that stay in the tray are still where their technician put them.
  claim repair.trays.has_moved_nothing_since(old repair.trays)

  reopens = repair.status is :abandoned
    and entries.last() is some(last)
    and last.is_standing_abandon()
    and numbers.has(entries.size)
  if repair.status is not :open and not reopens { fail Objection.closed }
  for number in numbers {
    if number > entries.size { fail Objection.unknown_step(number) }
  }

  for number in numbers {
    if entries[number - 1].taken_back is not none { fail Objection.already_taken_back(number) }
  }

  var replayed = origin
  for at, entry in entries {
    invariant identical(replay(guide, origin, entries[..at], numbers), some(replayed))

    if entry.taken_back is none and not numbers.has(at + 1) {
      _ = replayed.apply(guide, entry.step) catch e { fail Objection.step_depends(at + 1, e) }
    }
  }

  repair.correct_to(replayed, last_places(entries))
}

// A step that was taken back counts too, since its reply still said where the screws lay.
fn last_places(entries: [Entry]) -> Map<Label, Place> {
  var places = Map<Label, Place>()
  for entry in entries {
    if entry.step.tray_label() is some(label) and entry.place is some(place) {
      places[label] = place
    }
  }

  places
}
