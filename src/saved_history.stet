// Reads and writes the rows that keep a repair's history: its steps, and its origin.
import ./access { Viewer }
import ./history { Entry, Number, TakenBack }
import ./repair { Repair }
import ./state { State, Steps, only_takes_back }

// The number of the last step, or 0 if there's none.
pub fn size(steps: Steps, viewer: Viewer, id: Str) -> Int { steps.count_under(viewer.key(id)) }

// The number has to be one in the repair's history.
fn entry_at(steps: Steps, viewer: Viewer, id: Str, number: Int) -> Entry {
  stored = steps.get(viewer.step_key(id, number)) else panic("a history has no gaps")
  access.read_row(viewer, stored) else panic("a step is kept under its owner's id")
}

// A repair's whole history, oldest first.
pub fn entries(steps: Steps, viewer: Viewer, id: Str) -> List<Entry> {
  numbers = List.filled_by(size(steps, viewer, id), at => at + 1)
  numbers.map(number => entry_at(steps, viewer, id, number))
}

// The repair as it was just before its step 1. Returns none if its history is empty.
pub fn origin(state: State, viewer: Viewer, id: Str) -> Repair? {
  stored = try state.origins.get(viewer.key(id))
  access.read_row(viewer, stored) else panic("an origin is kept under its owner's id")
}

pub fn add_entry(edit steps: Steps, viewer: Viewer, id: Str, number: Int, take entry: Entry) {
  steps.insert(viewer.step_key(id, number), access.own_row(viewer, entry))
}

pub fn add_origin(edit state: State, viewer: Viewer, id: Str, take repair: Repair) {
  state.origins.insert(viewer.key(id), access.own_row(viewer, repair))
}

pub fn delete(edit state: State, viewer: Viewer, id: Str) {
  state.origins.remove(viewer.key(id))
  _ = state.steps.remove_range(:under(viewer.key(id)))
}

// No row has changed but the viewer's steps, and those only by being taken back.
spec fn has_only_taken_back(viewer: Viewer, before: Steps, after: Steps) -> Bool {
  every key: (Text, Text, Int) {
    identical(after.row(key), before.row(key))
      or (key.0 == viewer.technician()
        and before.row(key) is some(was)
        and after.row(key) is some(row)
        and only_takes_back(viewer, was, row))
  }
}

spec fn is_taken_back(steps: Steps, viewer: Viewer, id: Str, number: Int) -> Bool {
  steps.row(viewer.step_key(id, number)) is some(row)
    and access.read_row(viewer, row) is some(entry)
    and entry.taken_back is not none
}

// Each of the steps has to stand.
pub fn set_taken_back(
  edit steps: Steps,
  viewer: Viewer,
  id: Str,
  numbers: [Number],
  taken_back: TakenBack,
) {
  claim has_only_taken_back(viewer, old steps, steps)
  claim every number in numbers { is_taken_back(steps, viewer, id, number) }

  for at, number in numbers {
    invariant has_only_taken_back(viewer, old steps, steps)
    invariant every done in numbers[..at] { is_taken_back(steps, viewer, id, done) }

    entry = entry_at(steps, viewer, id, number).as_taken_back(taken_back)
    steps.put(viewer.step_key(id, number), access.own_row(viewer, entry))
  }
}
