// Warehouse staff lock a line as they begin picking it.
import error
import json { Json }
import server/db { Tx }
import server/http { Attempt, Noted }
import server/verbs { Verbs }
import ./access { Picker }
import ./lines { Line }
import ./orders { LineView, Order }
import ./requests { NoBody, NoQuery }

pub fn add_routes(edit router: http.Router<Text>) {
  router.change_then("POST /orders/:number/lines/:id/lock", lock, show_locked)
  router.change("DELETE /orders/:number/lines/:id/lock", unlock)
}

// Finds a line of an open order.
fn find_line(edit tx: Tx, picker: Picker, number: Str, id: Int) -> (Order, Line) {
  order = orders.find(edit tx, picker.viewer, number)

  // A cancelled order gets 409 for any id, since its lines haven't gone anywhere else.
  if order.status == :cancelled { fail order.closed_error() }

  // A line that has moved gets 404, even if that emptied the order, so it isn't picked for the
  // wrong parcel.
  line = error.found(lines.find(edit tx, picker, order.id, id))

  // A shipped order only gets 409 for a line that it has.
  order.check_open()
  (order, line)
}

data Locked is Json { order_id: Int, line_id: Int }

fn lock(
  picker: Picker,
  edit tx: Tx,
  number: Str,
  id: Int,
  _query: NoQuery,
  _body: NoBody,
) -> Noted<(), Locked> {
  (order, line) = find_line(edit tx, picker, number, id)
  if not line.is_locked() {
    lines.lock(edit tx, picker, line)
  } else if line.picker_id != picker.viewer.account_id {
    fail error.conflict("someone else is picking line {id}", code: "line_locked")
  }

  Noted { note: (), reply: Locked { order_id: order.id, line_id: id } }
}

// This has the quantity to pick, which an agent may have changed since the picker last looked. A
// retry skips `lock` and comes straight here, when the line may no longer be this picker's.
fn show_locked(picker: Picker, edit tx: Tx, locked: Locked) -> Attempt<LineView>? {
  // A picker is only shown a line that's theirs as it's read.
  claim if succeeds and result is some(:passed(_)) {
    any lines.find(_, _, order_id, id) returned some(line) {
      order_id == locked.order_id
        and id == locked.line_id
        and line.picker_id == some(picker.viewer.account_id)
    }
  }

  found = lines.find(edit tx, picker, locked.order_id, locked.line_id)
  if found is some(line) and line.picker_id == picker.viewer.account_id {
    return :passed(orders.line_views(edit tx, picker.viewer, [line])[0])
  }

  // Returning none would say that it's already done, and failing would give a 5xx.
  :refused(error.conflict("line {locked.line_id} is no longer yours", code: "lock_lost"))
}

// Any picker may unlock a line, since the one who locked it may have gone home.
fn unlock(picker: Picker, edit tx: Tx, number: Str, id: Int, _query: NoQuery, _body: NoBody) {
  (order, line) = find_line(edit tx, picker, number, id)
  if not line.is_locked() { return }
  held = lines.in_order(edit tx, picker.viewer, order.id)
  lines.unlock(edit tx, picker, line, lines.unlocked_twin(held, line))
}
