// The library ignores any part of a request that its handler doesn't read, so a route could do more
// than it was asked to. These refuse those parts instead, once the caller has been admitted.

import error
import json { Json }
import url
import server/http

// No body at all, or an empty JSON object.
pub type NoBody {}

data EmptyObject is Json {}

pub NoBody is http.Input {
  source = :body
  fn read(request: http.Request, _name: Str) -> NoBody {
    body = request.any_sent().body()
    if not body.is_empty() {
      _ = json.decode_strict<EmptyObject>(body) catch _ {
        fail error.bad_request("this route takes no body, or an empty JSON object")
      }
    }

    NoBody {}
  }
}

// Every route takes this, apart from the lists and /healthz.
pub type NoQuery {}

pub NoQuery is http.Input {
  source = :query
  fn read(request: http.Request, _name: Str) -> NoQuery {
    check_query(request, [])
    NoQuery {}
  }
}

// Fails with 400 if the query has a name other than these.
pub fn check_query(request: http.Request, taken: [Str]) {
  (_, query) = request.target().cut('?')
  for param in url.parse_query(query else "") {
    if not taken.has(param.name) {
      fail error.with_field(error.bad_request("this route's query has no such name"), param.name)
    }
  }
}
