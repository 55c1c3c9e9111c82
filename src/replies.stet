// What the routes' replies have in common.
import json { Json }
import server/http { Response }

pub type PageSize = Int where 1 <= it <= 200
pub data Paging { from: Text = "", limit: PageSize = 50 }
pub Paging is http.Query

// This has the same shape as the library's errors, whose messages can't name a guide's parts.
data Refused is Json { error: Text, message: Text, number: Int? }

// `number` is that of the step that's in the way, if one is.
pub fn refused(status: u16, code: Str, message: Str, number: Int? = none) -> Response {
  http.json(status, json.encode(Refused { error: code, message, number }))
}
