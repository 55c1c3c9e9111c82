// The stored data, and the rules that every change to it has to pass.
import error
import server/private_rows { Private, Reader }
import server/saved_state { Tx }
import server/store
import ./access { Role, Viewer }
import ./guide { Guide, Id }
import ./guide_check
import ./history { Entry }
import ./repair { Repair }

// The technician's own words for a job, such as a serial number or a work order.
pub type Reference = Text where it.size <= 200

// A repair, and the guide that it follows.
pub data Job { model: Id, revision: Int, reference: Reference, repair: Repair }

pub type Steps = store.Table<(Text, Text, Int), Private<Entry>>

pub data Invitation { made_at: Moment }

const invitation_lifetime = 24h * 7

const max_jobs = 10_000

const steps_per_batch = 1_000

pub type State {
  // By model and revision. A model's revisions are numbered from 1.
  pub guides: store.Table<(Text, Int), Guide> = store.Table(),
  // By technician and id.
  pub jobs: store.Table<(Text, Text), Private<Job>> = store.Table(),
  // Each repair's history, by its key and the step's number. It's kept apart from the repair, so
  // that a step doesn't rewrite those before it.
  pub steps: Steps = store.Table(),
  // Each repair as it was just before its step 1, which is where a correction's replay starts. That
  // covers its starting targets, and any work that was saved before there were histories.
  pub origins: store.Table<(Text, Text), Private<Repair>> = store.Table(),
  // Those that haven't been used, by the hash of their code.
  pub invitations: store.Table<[u8; 32], Invitation> = store.Table(),
}

pub State is store.Tables

pub const database = saved_state.Database<State>.new()

// Returns 0 for a model that has no guide.
pub fn State.latest_revision(self, model: Str) -> Int { @guides.count_under(model) }

pub fn State.guide_for(self, job: Job) -> Guide {
  @guides.get((job.model, job.revision)) else panic("a published guide is never removed")
}

// The refusal is the same whether the code is unknown, used or too old.
pub fn State.check_invitation(self, hash: [u8; 32], now: Moment) {
  if not (@invitations.get(hash) is some(it) and now - it.made_at <= invitation_lifetime) {
    fail error.forbidden("Ask an admin for a new invitation.", code: "bad_invitation")
  }
}

pub fn State.use_invitation(edit self, hash: [u8; 32], now: Moment) {
  claim succeeds == ((old @invitations).row(hash) is some(it) and now <= it.made_at + 168h)

  // Rule 9: it can't admit a second person, and nobody else's is touched.
  claim if succeeds { @invitations.row(hash) is none }
  claim @invitations.differs_only_at(old @invitations, hash)

  @check_invitation(hash, now)
  @invitations.remove(hash)
}

// The planner relies on this, and would panic without it.
spec fn State.has_sound_guides(self) -> Bool {
  every key: (Text, Int) {
    if @guides.row(key) is some(guide) { guide_check.is_sound(guide) }
  }
}

// Rule 7: each repair's guide is there, and its targets, ways in and counts are that guide's. So
// are its origin's, and no origin is left over for a new repair to inherit.
spec fn State.repairs_follow_guides(self) -> Bool {
  every key: (Text, Text) {
    (@origins.row(key) is none or @jobs.row(key) is not none) and every reader: Reader {
      if @jobs.row(key) is some(stored) and stored.read(reader) is some(job) {
        @guides.row((job.model, job.revision)) is some(guide)
          and job.repair.follows(guide)
          and if @origins.row(key) is some(row) and row.read(reader) is some(origin) {
            origin.follows(guide)
          }
      }
    }
  }
}

pub proof fn new_state_is_valid() {
  claim State {}.has_sound_guides() and State {}.repairs_follow_guides()
}

// Deletes a removed member's repairs and a batch of their steps, and returns whether there may be
// more. The library calls it as that member.
pub fn State.remove_member(edit self, edit tx: Tx, _member_id: Str) -> Bool {
  // A new table won't compile until it's listed here.
  State { guides: _, jobs: _, steps: _, origins: _, invitations: _ } = self
  _ = @jobs.remove_range(:under(tx.user_id))
  _ = @origins.remove_range(:under(tx.user_id))
  @steps.remove_range(:under(tx.user_id), steps_per_batch).size == steps_per_batch
}

pub State is saved_state.Stored {
  keeps_members = true

  fn rules(before: State, after: State, edit tx: Tx) {
    // A new table won't compile until it's listed here.
    State { guides: _, invitations: _, jobs: _, steps: _, origins: _ } = after

    guide_rules(before, after, edit tx)
    invitation_rules(before, after, edit tx)
    job_rules(before, after, edit tx)
    history_rules(before, after, edit tx)

    // These would be too slow to check while other writers wait, so they're only proved.
    if not tx.skips_proof {
      proved require if before.has_sound_guides() { after.has_sound_guides() }
      proved require if before.repairs_follow_guides() { after.repairs_follow_guides() }
    }
  }
}

// Rule 7: no repair's guide changes under it.
inline fn guide_rules(before: State, after: State, edit tx: Tx) {
  are_fixed = after.guides.all_old_rows(before.guides, _ => false)
  kept_fixed = tx.keeps_rule("a published guide never changes", are_fixed)
  proved require kept_fixed

  by_engineer = after.guides.all_changes(before.guides, (_, _, _) => tx.role >= Role.engineer.rank)
  tx.guard_rule("only an engineer publishes a guide", by_engineer)
}

// Rule 9: each invitation is an admin's.
inline fn invitation_rules(before: State, after: State, edit tx: Tx) {
  by_admin = after.invitations.all_changes(before.invitations, (_, old_row, new_row) => {
    new_row is none
      or (old_row is none and new_row?.made_at == tx.now and tx.role >= Role.admin.rank)
  })

  tx.guard_rule("only an admin makes an invitation, and nobody extends one", by_admin)
}

// Rule 7, Rule 12: a repair is its technician's alone, keeps its guide, and stays closed.
inline fn job_rules(before: State, after: State, edit tx: Tx) {
  are_own = after.jobs.all_changes(before.jobs, (key, _, row) => is_own(tx.user_id, key.0, row))
  kept_own = tx.keeps_rule("a technician can change only their own repairs", are_own)
  proved require kept_own

  // Each pass over `jobs` slows the steps of a large repair. So the next two rules share one,
  // which is proved. They make their own only to tell which of them was broken.
  viewer = access.writer_for(tx)
  both_hold = after.jobs.all_changes(before.jobs, ((_, id), was, row) => {
    keeps_guide(after, viewer, was, row) and stays_closed(before, after, viewer, id, was, row)
  })

  if not tx.skips_proof {
    proved require both_hold
  }

  if not both_hold {
    tx.guard_rule(
      "a repair keeps the guide that was latest when it began",
      after.jobs.all_changes(before.jobs, (_, was, row) => keeps_guide(after, viewer, was, row)),
    )

    tx.guard_rule(
      "a finished repair never changes, and an abandoned one only by taking back its abandon",
      after.jobs.all_changes(before.jobs, ((_, id), was, row) => {
        stays_closed(before, after, viewer, id, was, row)
      }),
    )
  }

  tx.guard_rule(
    "a technician's repairs are within their quota",
    after.jobs.count_under(tx.user_id) <= max(max_jobs, before.jobs.count_under(tx.user_id)),
    message: "You have too many repairs. Delete some that are closed.",
  )
}

// Rule 7, Rule 10: a history is its technician's alone, and is kept whole.
inline fn history_rules(before: State, after: State, edit tx: Tx) {
  are_own = after.steps.all_changes(before.steps, (key, _, row) => is_own(tx.user_id, key.0, row))
    and after.origins.all_changes(before.origins, (key, _, row) => is_own(tx.user_id, key.0, row))
  kept_own = tx.keeps_rule("a technician can change only their own histories", are_own)
  proved require kept_own

  viewer = access.writer_for(tx)
  steps_are_kept = after.steps.all_changes(before.steps, ((owner, id, _), old_row, new_row) => {
    was = old_row else return true
    row = new_row else return not after.jobs.has((owner, id))
    only_takes_back(viewer, was, row)
  })

  origins_are_kept = after.origins.all_changes(before.origins, (key, old_row, new_row) => {
    old_row is none or (new_row is none and not after.jobs.has(key))
  })

  kept_whole = tx.keeps_rule(
    "a history never loses or rewrites a step, or its origin",
    steps_are_kept and origins_are_kept,
  )
  proved require kept_whole
}

// The row's key is this user's, and so is the row, unless it was deleted.
fn is_own<T>(user_id: Str, key_owner: Str, new_row: Private<T>?) -> Bool {
  key_owner == user_id and (new_row is none or new_row?.owner == user_id)
}

// A new repair begins on its model's latest guide, and a saved one keeps its model and revision.
fn keeps_guide(
  after: State,
  viewer: Viewer,
  old_row: Private<Job>?,
  new_row: Private<Job>?,
) -> Bool {
  job = access.read_row(viewer, new_row else return true) else return false
  if old_row is some(row) {
    was = access.read_row(viewer, row) else return false
    was.model == job.model and was.revision == job.revision
  } else {
    job.revision == after.latest_revision(job.model) and after.guides.has((job.model, job.revision))
  }
}

// A finished repair is never edited, and an abandoned one only by a change that takes back its
// `abandon`. Either may be deleted.
fn stays_closed(
  before: State,
  after: State,
  viewer: Viewer,
  id: Str,
  old_row: Private<Job>?,
  new_row: Private<Job>?,
) -> Bool {
  if new_row is none { return true }
  was = access.read_row(viewer, old_row else return true) else return false
  match was.repair.status {
    :open => true
    :finished => false
    :abandoned => takes_back_abandon(viewer, id, before.steps, after.steps)
  }
}

// This judges what `history.take_back` decides, so the two mustn't be merged.
fn takes_back_abandon(viewer: Viewer, id: Str, before: Steps, after: Steps) -> Bool {
  last = viewer.step_key(id, before.count_under(viewer.key(id)))
  old_row = before.get(last) else return false
  new_row = after.get(last) else return false
  access.read_row(viewer, old_row) is some(was)
    and was.is_standing_abandon()
    and access.read_row(viewer, new_row) is some(entry)
    and entry.taken_back is not none
}

pub fn only_takes_back(viewer: Viewer, old_row: Private<Entry>, new_row: Private<Entry>) -> Bool {
  access.read_row(viewer, old_row) is some(was)
    and access.read_row(viewer, new_row) is some(entry)
    and entry.only_takes_back(was)
}
