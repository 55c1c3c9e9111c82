// Who may do what.
import error
import server/http
import server/members
import server/private_rows { Private, Reader }
import server/saved_state { Tx }
import server/verbs
import ./history { Entry }
import ./repair { Repair }
import ./state { Job, State, Steps }

const admin_rank = 2

// A role includes those below it. The ranks are saved with the accounts.
pub table Role | rank: Int {
  technician   | 0
  engineer     | 1
  admin        | admin_rank
}

pub fn Role.of_rank(rank: Int) -> Role {
  Role.all.first_where(role => role.rank == rank) else panic("a member is only given a role's rank")
}

pub type Engineer = http.Staff<Text>
pub type Admin = verbs.HasRole<Text, admin_rank>

pub fn permission_to_set_roles(caller: Engineer) -> members.Permission {
  if caller.role < Role.admin.rank { fail error.forbidden("Only an admin can set roles.") }
  members.as_staff(caller)
}

pub fn check_may_invite(caller: Engineer) {
  if caller.role < Role.admin.rank { fail error.forbidden("Only an admin can invite someone.") }
}

// Who is asking. The field is private, so that handlers can't read a row by themselves.
pub check Viewer { reader: Reader }

pub fn viewer_for(caller: http.SignedIn<Text>) -> Viewer {
  claim result.reader.owner == caller.id

  Viewer { reader: private_rows.read_as(caller.id) }
}

// Who a change is for, which a handler can't set.
pub fn writer_for(tx: Tx) -> Viewer {
  claim result.reader.owner == tx.user_id

  Viewer { reader: private_rows.read_as(tx.user_id) }
}

pub fn Viewer.technician(self) -> Str { @reader.owner }

pub fn Viewer.key(self, id: Str) -> (Text, Text) { (@technician(), id) }

pub fn Viewer.step_key(self, id: Str, number: Int) -> (Text, Text, Int) {
  (@technician(), id, number)
}

pub fn read_row<T>(viewer: Viewer, stored: Private<T>) -> read T? {
  claim if result is not none { stored.owner == viewer.reader.owner }

  stored.read(viewer.reader)
}

// Someone else's repair gets 404, as if it didn't exist.
pub fn job(state: State, viewer: Viewer, id: Str) -> Job {
  stored = error.found(state.jobs.get(viewer.key(id)))
  error.found(read_row(viewer, stored))
}

// The number has to be one in the repair's history.
pub fn entry(steps: Steps, viewer: Viewer, id: Str, number: Int) -> Entry {
  stored = steps.get(viewer.step_key(id, number)) else panic("a history has no gaps")
  read_row(viewer, stored) else panic("a step is kept under its owner's id")
}

// A repair's whole history, oldest first.
pub fn entries(steps: Steps, viewer: Viewer, id: Str) -> List<Entry> {
  numbers = List.filled_by(steps.count_under(viewer.key(id)), at => at + 1)
  numbers.map(number => entry(steps, viewer, id, number))
}

// Returns none for a repair whose history is empty.
pub fn origin(state: State, viewer: Viewer, id: Str) -> Repair? {
  stored = try state.origins.get(viewer.key(id))
  read_row(viewer, stored) else panic("an origin is kept under its owner's id")
}
