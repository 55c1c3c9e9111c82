// Who may do what.
import server/http

// A role includes those below it. The ranks are saved with the accounts.
pub table Role | rank: Int {
  technician   | 0
  engineer     | 1
  admin        | 2
}

pub type Engineer = http.Staff<Text>
