// Who may do what.
import error
import server/http
import server/private_rows { Private, Reader }
import server/saved_state { Tx }
import server/verbs
import ./state { Job, State }

const admin_rank = 2

// A role includes those below it. The ranks are saved with the accounts.
pub table Role | rank: Int {
  technician   | 0
  engineer     | 1
  admin        | admin_rank
}

pub fn Role.of_rank(rank: Int) -> Role {
  Role.all.first_where(role => role.rank == rank) else panic("a member is only given a role's rank")
}

pub type Engineer = http.Staff<Text>

// "Only an admin" has two shapes, because their refusals differ. For an `Admin`, the library
// refuses everyone else in its own words, before it reads the request's inputs. Use this one in a
// new route.
pub type Admin = verbs.HasRole<Text, admin_rank>

// This one lets an engineer in too, so its handler has to begin with `check_admin`. An engineer is
// then told what only an admin can do, or gets 400 first if their input is bad.
pub type UncheckedAdmin = http.Staff<Text>

pub fn check_admin(caller: UncheckedAdmin, take refusal: error.Sentence) {
  if caller.role < Role.admin.rank { fail error.forbidden(refusal) }
}

// Who is asking. The field is private, so that handlers can't read a row by themselves.
pub check Viewer { reader: Reader }

pub fn viewer_for(caller: http.SignedIn<Text>) -> Viewer {
  claim result.reader.owner == caller.id

  Viewer { reader: private_rows.read_as(caller.id) }
}

// Who a change is for, which a handler can't set.
pub fn writer_for(tx: Tx) -> Viewer {
  claim result.reader.owner == tx.user_id

  Viewer { reader: private_rows.read_as(tx.user_id) }
}

pub fn Viewer.technician(self) -> Str { @reader.owner }

pub fn Viewer.key(self, id: Str) -> (Text, Text) { (@technician(), id) }

pub fn Viewer.step_key(self, id: Str, number: Int) -> (Text, Text, Int) {
  (@technician(), id, number)
}

pub fn read_row<T>(viewer: Viewer, stored: Private<T>) -> read T? {
  claim if result is not none { stored.owner == viewer.reader.owner }

  stored.read(viewer.reader)
}

// A row that only this viewer can read.
pub fn own_row<T>(viewer: Viewer, take row: T) -> Private<T> { Private(viewer.technician(), row) }

// Someone else's repair gets 404, as if it didn't exist.
pub fn job(state: State, viewer: Viewer, id: Str) -> Job {
  stored = error.found(state.jobs.get(viewer.key(id)))
  error.found(read_row(viewer, stored))
}

pub fn save_job(edit state: State, viewer: Viewer, id: Str, take changed: Job) {
  state.jobs.put(viewer.key(id), own_row(viewer, changed))
}
