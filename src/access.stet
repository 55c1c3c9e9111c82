// Who may do what.
import error
import server/http
import server/members

// A role includes those below it. The ranks are saved with the accounts.
pub table Role | rank: Int {
  technician   | 0
  engineer     | 1
  admin        | 2
}

pub type Engineer = http.Staff<Text>

pub fn permission_to_set_roles(caller: Engineer) -> members.Permission {
  if caller.role < Role.admin.rank { fail error.forbidden("Only an admin can set roles.") }
  members.as_staff(caller)
}
