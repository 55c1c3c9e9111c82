// Rule 7: a request about one repair reveals nothing of anyone else's, not even by a refusal.
// This code is only here to prove that, and nothing calls it.
import error
import server/http { Response }
import server/private_rows { Private }
import ./access { Viewer }
import ./history { Entry }
import ./repair { Repair }
import ./repair_routes { Correction, Details, HistoryPage }
import ./replies { Paging }
import ./state { Job, State }
import ./step { Step }
import ./views { Outlook }

// Each route under /repairs/:id. Add a case for each new one.
pub type Ask =
  | show_repair
  | show_plan
  | show_history(Paging)
  | record_step(step: Step, now: Moment)
  | correct_repair(correction: Correction, now: Moment)
  | delete_repair

type Outcome =
  | details(Details)
  | outlook(Outlook)
  | history(HistoryPage)
  | response(Response)
  | refused(error.Error)

// allow(lost-edit): Both outcomes start from the same rows, so a write is a dry run.
fn outcome_of(state: State, viewer: Viewer, id: Str, ask: Ask) -> Outcome {
  var scratch = copy state
  {
    match ask {
      :show_repair => Outcome.details(repair_routes.show_repair(scratch, viewer, id))
      :show_plan => :outlook(repair_routes.show_plan(scratch, viewer, id))
      :show_history(paging) => :history(repair_routes.show_history(scratch, viewer, id, paging))
      :record_step(step, now) =>
        :response(repair_routes.record_step(edit scratch, viewer, id, step, now))
      :correct_repair(correction, now) =>
        :response(repair_routes.correct_repair(edit scratch, viewer, id, correction, now))
      :delete_repair => :response(repair_routes.delete_repair(edit scratch, viewer, id))
    }
  } catch refusal {
    :refused(refusal)
  }
}

// Starting, changing or deleting someone else's repair makes no difference to the reply.
pub fn others_repairs_change_no_reply(
  edit state: State,
  viewer: Viewer,
  id: Str,
  ask: Ask,
  other_key: (Text, Text),
  other_job: Private<Job>?,
  other_origin: Private<Repair>?,
) -> ProofOnly<Bool> fails nothing {
  claim result

  if other_key.0 == viewer.technician() { return proof_only(true) }

  before = outcome_of(state, viewer, id, ask)
  if other_job is some(job) { state.jobs.put(other_key, job) } else { state.jobs.remove(other_key) }
  if other_origin is some(origin) {
    state.origins.put(other_key, origin)
  } else {
    state.origins.remove(other_key)
  }

  after = outcome_of(state, viewer, id, ask)
  proof_only(identical(before, after))
}

// Nor does a step in someone else's history. A proof can't follow the rows of a page, so for the
// history's own route that's only tested.
pub fn others_steps_change_no_reply(
  edit state: State,
  viewer: Viewer,
  id: Str,
  ask: Ask,
  other_key: (Text, Text, Int),
  other_step: Private<Entry>?,
) -> ProofOnly<Bool> fails nothing {
  claim result

  if other_key.0 == viewer.technician() or ask is :show_history(_) { return proof_only(true) }

  before = outcome_of(state, viewer, id, ask)
  if other_step is some(step) {
    state.steps.put(other_key, step)
  } else {
    state.steps.remove(other_key)
  }

  after = outcome_of(state, viewer, id, ask)

  // Taking one route at a time spares the prover a long search.
  prove identical(before, after) by { cases ask }
  proof_only(identical(before, after))
}
