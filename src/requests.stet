// The library ignores any part of a request that its handler doesn't read, so a route could do more
// than it was asked to. These inputs refuse those parts instead, once the caller has been admitted.

import error
import json { Json }
import server/http

// No body at all, or an empty JSON object.
pub type NoBody {}

data EmptyObject is Json {}

pub NoBody is http.Input {
  source = :body
  fn read(request: http.Request, _name: Str) -> NoBody {
    body = request.any_sent().body()
    if not body.is_empty() {
      _ = json.decode_strict<EmptyObject>(body) catch _ {
        fail error.bad_request("this route takes no body, or an empty JSON object")
      }
    }

    NoBody {}
  }
}
