// What the routes that list things have in common.
import error
import format
import sql { Row }
import server/db { Page, PageRequest, Tx }
import server/http
import server/owned
import ./requests

// A list's `after` and `limit`.
pub type Paging = owned.Wanted<100>

pub data NoFilter is http.Query {}

// Fails with 400 if the query has a name that's neither one of F's fields nor one of Paging's.
pub fn check_query<F: http.Query>(request: http.Request) {
  requests.check_query(request, query_names<F>() + query_names<Paging>())
}

fn query_names<Q: http.Query>() -> List<Str> {
  format.names_of<Q, http.InQuery>() catch _ { panic("a query is read into a record") }
}

pub fn bad_cursor() -> error.Error { error.bad_request("`after` isn't the `next` of a page") }

// Returns a page of `rows`, oldest first. A row's id would count other customers' rows, so the
// page's `next` is what `cursor_of` calls its last row, and `id_of` finds that row again.
pub fn page<R: Row + Owned + Copy, T: sql.Named>(
  edit tx: Tx,
  take rows: sql.Rows<T>,
  wanted: PageRequest,
  cursor_of: fn(R) -> Text,
  id_of: fn(edit Tx, Str) -> Int? fails error.Error,
) -> Page<R> {
  if wanted.after is some(cursor) {
    last_id = id_of(edit tx, cursor) else fail bad_cursor()
    rows = rows.where("id > {last_id}")
  }

  Page { items, next } = tx.page<R>(rows, "id", PageRequest { limit: wanted.limit })
  Page { next: if next is none { none } else { items.last().map(last => cursor_of(last)) }, items }
}
