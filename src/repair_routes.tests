// No request can make a repair with work but no history, so this test calls the routes' functions.
import server/saved_state
import ./samples { after, lid_off, steps, washer }

fn body_of(response: Response) -> Text {
  (response.bytes() else panic("it has no body")).utf8_lossy()
}

test "a repair that was saved without a history keeps its earlier work" {
  (viewer, now) = (access.writer_for(saved_state.fake_tx("ann", Moment.epoch())), Moment.epoch())
  saved = after(washer(), "add_target pump, {lid_off}")
  var state = State {}
  state.guides.put(("wm-200", 1), washer())
  job = Job { model: "wm-200", revision: 1, reference: "", repair: saved }
  state.jobs.put(viewer.key("old"), Private("ann", job))

  first = Correction { take_back: [1], reason: "Wrong tap" }
  expect history_page(state, viewer, "old", Paging {}).steps.is_empty()
  expect body_of(correct(edit state, viewer, "old", first, now)).contains("unknown_step")
  expect body_of(record(edit state, viewer, "old", steps("unfasten rear-panel screws 4")[0], now))
    == `{"number":1,"status":"open","place":{"tray":1,"compartment":2}}`

  expect correct(edit state, viewer, "old", first, now).status == 200
  corrected = access.job(state, viewer, "old").repair
  expect views.progress(washer(), corrected) == views.progress(washer(), saved)
}

test "a repair that was abandoned before there were histories stays closed" {
  (viewer, now) = (access.writer_for(saved_state.fake_tx("ann", Moment.epoch())), Moment.epoch())
  var state = State {}
  state.guides.put(("wm-200", 1), washer())
  job = Job { model: "wm-200", revision: 1, reference: "", repair: after(washer(), "abandon") }
  state.jobs.put(viewer.key("old"), Private("ann", job))

  first = Correction { take_back: [1], reason: "Wrong tap" }
  expect body_of(correct(edit state, viewer, "old", first, now)).contains(`"error":"closed"`)
}

// Rows that were saved before there were marks are read with the default for `left_on`, as here.
test "a repair that was saved without marks has none, and its steps can be taken back" {
  (viewer, now) = (access.writer_for(saved_state.fake_tx("ann", Moment.epoch())), Moment.epoch())
  var state = State {}, repair = after(washer(), "add_target pump")
  first_plan = views.outlook(washer(), repair).steps
  state.guides.put(("wm-200", 1), washer())
  state.origins.put(viewer.key("old"), Private("ann", repair))
  for at, step in steps(lid_off) {
    place = repair.apply(washer(), step)
    state.steps.put(viewer.step_key("old", at + 1), Private("ann", Entry { step, place, at: now }))
  }

  job = Job { model: "wm-200", revision: 1, reference: "", repair }
  state.jobs.put(viewer.key("old"), Private("ann", job))
  expect json.encode(details(state, viewer, "old")).contains(`"left_on":[]`)
  expect outlook(state, viewer, "old").steps == first_plan[2..]

  both = Correction { take_back: [1, 2], reason: "Wrong tap" }
  expect correct(edit state, viewer, "old", both, now).status == 200
  expect outlook(state, viewer, "old").steps == first_plan
}
