// No request can make the rows that an older build saved, so these tests call the routes'
// functions.
import server/private_rows { Private }
import server/saved_state
import ./samples { after, lid_off, steps, washer }

fn ann() -> Viewer {
  access.writer_for(saved_state.fake_tx("ann", Moment.epoch()))
}

// A store with the washer's guide, and Ann's repair under the id "old". It has no history.
fn state_with(take repair: Repair) -> State {
  var state = State {}
  state.guides.put(("wm-200", 1), washer())
  job = Job { model: "wm-200", revision: 1, reference: "", repair }
  state.jobs.put(ann().key("old"), Private("ann", job))
  state
}

fn correct_old(edit state: State, take numbers: Numbers) -> Response {
  correction = Correction { take_back: numbers, reason: "Wrong tap" }
  correct_repair(edit state, ann(), "old", correction, Moment.epoch())
}

fn body_of(response: Response) -> Text {
  (response.bytes() else panic("it has no body")).utf8_lossy()
}

test "a repair that was saved without a history keeps its earlier work" {
  saved = after(washer(), "add_target pump, {lid_off}")
  var state = state_with(saved)
  expect show_history(state, ann(), "old", Paging {}).steps.is_empty()
  expect body_of(correct_old(edit state, [1])).contains("unknown_step")

  step = steps("unfasten rear-panel screws 4")[0]
  expect body_of(record_step(edit state, ann(), "old", step, Moment.epoch()))
    == `{"number":1,"status":"open","place":{"tray":1,"compartment":2}}`

  expect correct_old(edit state, [1]).status == 200
  corrected = access.job(state, ann(), "old").repair
  expect views.progress(washer(), corrected) == views.progress(washer(), saved)
}

test "a repair that was abandoned before there were histories stays closed" {
  var state = state_with(after(washer(), "abandon"))
  expect body_of(correct_old(edit state, [1])).contains(`"error":"closed"`)
}

// Rows that were saved before there were marks are read with the default for `left_on`, as here.
test "a repair that was saved without marks has none, and its steps can be taken back" {
  origin = after(washer(), "add_target pump")
  first_plan = views.outlook(washer(), origin).steps
  var state = state_with(after(washer(), "add_target pump, {lid_off}")), repair = copy origin
  state.origins.put(ann().key("old"), Private("ann", origin))
  for at, step in steps(lid_off) {
    entry = Entry { step, place: repair.apply(washer(), step), at: Moment.epoch() }
    state.steps.put(ann().step_key("old", at + 1), Private("ann", entry))
  }

  expect json.encode(show_repair(state, ann(), "old")).contains(`"left_on":[]`)
  expect show_plan(state, ann(), "old").steps == first_plan[2..]

  expect correct_old(edit state, [1, 2]).status == 200
  expect show_plan(state, ann(), "old").steps == first_plan
}
