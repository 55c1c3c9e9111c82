// The routes for each technician's repairs. Under /repairs/:id, `handle_x` only calls `x`, which
// privacy.stet's proof covers, so put any new logic in that.
import error
import format { Flat }
import json { Json }
import server/http { Created, Reply, Request, Response, SignedIn }
import server/verbs { Verbs }
import ./access { Viewer }
import ./guide { Id, Ids }
import ./history { Entry, Numbers, Objection, Reason, TakenBack }
import ./refusal { Refusal }
import ./repair { Repair, Status }
import ./replies { Paging }
import ./saved_history
import ./state { database, Job, Reference, State, Steps }
import ./step { OnPart, Step }
import ./tray { Place, TraySize }
import ./views { Outlook, Progress }

pub fn add_routes(edit router: http.Router<Text>) {
  router.write("POST /repairs", handle_start_repair)
  router.read("GET /repairs", handle_list_repairs)
  router.read("GET /repairs/:id", handle_show_repair)
  router.read("GET /repairs/:id/plan", handle_show_plan)
  router.read("GET /repairs/:id/history", handle_show_history)
  router.write("POST /repairs/:id/steps", handle_record_step)
  router.write("POST /repairs/:id/corrections", handle_correct_repair)
  router.write("DELETE /repairs/:id", handle_delete_repair)
}

pub data Summary is Json {
  id: Text,
  model: Id,
  revision: Int,
  reference: Reference,
  status: Status,
}

fn summary(id: Str, job: Job) -> Summary {
  Summary {
    id,
    model: job.model,
    revision: job.revision,
    reference: job.reference,
    status: job.repair.status,
  }
}

fn refused(refusal: Refusal) -> Response {
  (code, message) = refusal.explain()
  is_misnamed = refusal is :unknown_part(_) | :unknown_fastener(_, _)
  replies.refused(if is_misnamed { 400 } else { 409 }, code, message)
}

data NewRepair is Json {
  model: Id,
  targets: Ids,
  tray_size: TraySize = 12,
  reference: Reference = "",
}

fn handle_start_repair(caller: SignedIn<Text>, request: Request, new: NewRepair) -> Response {
  database.write(request, caller, (state, tx) => {
    revision = state.latest_revision(new.model)
    guide =
      state.guides.get((new.model, revision)) else fail error.not_found("That model has no guide.")

    var job = Job {
      model: new.model,
      revision,
      reference: new.reference,
      repair: Repair(new.tray_size),
    }

    for part in new.targets {
      invariant job.repair.follows(guide)

      _ = job.repair.apply(guide, :add_target(OnPart { part })) catch e { return refused(e) }
    }

    (viewer, id) = (access.writer_for(tx), tx.new_id())
    state.jobs.insert(viewer.key(id), access.own_row(viewer, job))
    Created(summary(id, job)).respond()
  })
}

data Summaries is Json { repairs: List<Summary>, next: Text? }

fn handle_list_repairs(caller: SignedIn<Text>, request: Request, paging: Paging) -> Summaries {
  database.read(request, state => {
    viewer = access.viewer_for(caller)
    newest_first = state.jobs.all().under(viewer.technician()).reversed()
    page = newest_first.page(paging.from, paging.limit, ((_, id), stored) => {
      summary(id, try access.read_row(viewer, stored))
    })

    Summaries { repairs: page.items, next: page.next }
  })
}

pub data Details is Json { summary: Flat<Summary>, progress: Flat<Progress> }

fn handle_show_repair(caller: SignedIn<Text>, request: Request, id: Str) -> Details {
  database.read(request, state => show_repair(state, access.viewer_for(caller), id))
}

pub fn show_repair(state: State, viewer: Viewer, id: Str) -> Details {
  job = access.job(state, viewer, id)
  progress = views.progress(state.guide_for(job), job.repair)
  Details { summary: Flat(summary(id, job)), progress: Flat(progress) }
}

fn handle_show_plan(caller: SignedIn<Text>, request: Request, id: Str) -> Outlook {
  database.read(request, state => show_plan(state, access.viewer_for(caller), id))
}

pub fn show_plan(state: State, viewer: Viewer, id: Str) -> Outlook {
  job = access.job(state, viewer, id)
  views.outlook(state.guide_for(job), job.repair)
}

pub data Numbered is Json { number: Int, entry: Flat<Entry> }
pub data HistoryPage is Json { steps: List<Numbered>, next: Text? }

fn handle_show_history(
  caller: SignedIn<Text>,
  request: Request,
  id: Str,
  paging: Paging,
) -> HistoryPage {
  database.read(request, state => show_history(state, access.viewer_for(caller), id, paging))
}

pub fn show_history(state: State, viewer: Viewer, id: Str, paging: Paging) -> HistoryPage {
  _ = access.job(state, viewer, id)
  page_of(state.steps, viewer, id, paging)
}

// This takes just its table, so that privacy.stet's proof can tell that it reads no other.
fn page_of(steps: Steps, viewer: Viewer, id: Str, paging: Paging) -> HistoryPage {
  oldest_first = steps.all().under(viewer.key(id))
  page = oldest_first.page(paging.from, paging.limit, ((_, _, number), stored) => {
    Numbered { number, entry: Flat(try access.read_row(viewer, stored)) }
  })

  HistoryPage { steps: page.items, next: page.next }
}

// The new plan isn't in here, because other writers would have to wait for its search.
data Receipt is Json { number: Int, status: Status, place: Place? }

fn handle_record_step(caller: SignedIn<Text>, request: Request, id: Str, step: Step) -> Response {
  database.write(
    request,
    caller,
    (state, tx) => record_step(edit state, access.writer_for(tx), id, step, tx.now),
  )
}

pub fn record_step(
  edit state: State,
  viewer: Viewer,
  id: Str,
  step: Step,
  now: Moment,
) -> Response {
  var job = access.job(state, viewer, id)
  number = saved_history.size(state.steps, viewer, id) + 1

  // A correction replays the history from the origin. That's saved with step 1, and not when the
  // repair starts, so that a repair from before there were histories gets one too.
  origin = if number == 1 { some(job.repair) } else { none }
  place = job.repair.apply(state.guide_for(job), step) catch e { return refused(e) }
  receipt = Receipt { number, status: job.repair.status, place }

  if origin is some(repair) { saved_history.add_origin(edit state, viewer, id, repair) }
  saved_history.add_entry(edit state.steps, viewer, id, number, Entry { step, place, at: now })
  access.save_job(edit state, viewer, id, job)
  http.json_of(200, receipt)
}

pub data Correction { take_back: Numbers, reason: Reason }
pub Correction is Json

data Returned { part: Id, fastener: Id, place: Place }
data Corrected is Json { returned: List<Returned> }

fn handle_correct_repair(
  caller: SignedIn<Text>,
  request: Request,
  id: Str,
  correction: Correction,
) -> Response {
  database.write(
    request,
    caller,
    (state, tx) => correct_repair(edit state, access.writer_for(tx), id, correction, tx.now),
  )
}

pub fn correct_repair(
  edit state: State,
  viewer: Viewer,
  id: Str,
  correction: Correction,
  now: Moment,
) -> Response {
  var job = access.job(state, viewer, id)
  entries = saved_history.entries(state.steps, viewer, id)

  // A repair with no steps has no origin yet, and is still as it will be before step 1. It goes on
  // to `history.take_back`, which picks the refusal.
  origin = saved_history.origin(state, viewer, id) else job.repair
  returning = history.take_back(
    edit job.repair,
    state.guide_for(job),
    origin,
    entries,
    correction.take_back,
  ) catch e {
    return objected(e)
  }

  returned = returning.map(((part, fastener)) => {
    place = job.repair.trays.place((part, fastener)) else panic("a returning set is in the tray")
    Returned { part, fastener, place }
  })

  taken_back = TakenBack { at: now, reason: correction.reason }
  access.save_job(edit state, viewer, id, job)
  saved_history.set_taken_back(edit state.steps, viewer, id, correction.take_back, taken_back)
  http.json_of(200, Corrected { returned })
}

fn objected(objection: Objection) -> Response {
  (code, message) = objection.explain()
  number = if objection is :step_depends(dependent, _) { some(dependent) } else { none }
  replies.refused(409, code, message, number)
}

fn handle_delete_repair(caller: SignedIn<Text>, request: Request, id: Str) -> Response {
  database.write(
    request,
    caller,
    (state, tx) => delete_repair(edit state, access.writer_for(tx), id),
  )
}

pub fn delete_repair(edit state: State, viewer: Viewer, id: Str) -> Response {
  if access.job(state, viewer, id).repair.status is :open {
    fail error.conflict("Finish or abandon this repair first.", code: "still_open")
  }

  state.jobs.remove(viewer.key(id))
  saved_history.delete(edit state, viewer, id)
  http.empty(204)
}
