// Refusals that name a guide's parts, which the library's errors can't hold.
import json { Json }
import server/http { Response }

// This has the same shape as the library's errors.
data Refused is Json { error: Text, message: Text }

pub fn refused(status: u16, code: Str, message: Str) -> Response {
  http.json(status, json.encode(Refused { error: code, message }))
}
