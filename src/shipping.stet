// Warehouse staff ship the lines that have been picked.
import error
import json { Json }
import server/db { Tx }
import server/http { Noted }
import server/verbs { Verbs }
import ./access { Picker }
import ./history
import ./holdings { Holding }
import ./lines { Departure, Line }
import ./orders { Order, OrderView }
import ./parcels
import ./requests { NoBody, NoQuery }

pub fn add_routes(edit router: http.Router<Text>) {
  router.change_then("POST /orders/:number/ship", ship, show_shipped)
  router.change_then("POST /orders/:number/ship-picked", ship_picked, show_shipment)
}

// A line that an agent has only just moved in isn't locked, so it can't be shipped unseen.
fn ship(
  picker: Picker,
  edit tx: Tx,
  number: Str,
  _query: NoQuery,
  _body: NoBody,
) -> Noted<(), Text> {
  order = orders.find(edit tx, picker.viewer, number)
  order.check_open()
  for line in lines.in_order(edit tx, picker.viewer, order.id) {
    if not line.is_locked() {
      fail error.conflict("line {line.id} hasn't been picked", code: "not_picked")
    }
  }

  orders.close(edit tx, picker.viewer, order, :shipped)
  Noted { note: (), reply: order.number }
}

fn show_shipped(picker: Picker, edit tx: Tx, number: Text) -> OrderView? {
  orders.show(picker.viewer, edit tx, number)
}

// All that's kept for a repeated request, whose reply shows the orders as they are by then.
data Numbers is Json { shipped: Text, rest: Text? }
data Shipment is Json { shipped: OrderView, rest: OrderView? }

// The locked lines ship, whoever locked them, and any others wait in a new order.
fn ship_picked(
  picker: Picker,
  edit tx: Tx,
  number: Str,
  _query: NoQuery,
  _body: NoBody,
) -> Noted<(), Numbers> {
  order = orders.find(edit tx, picker.viewer, number)
  order.check_open()
  held = lines.in_order(edit tx, picker.viewer, order.id)
  if not held.any(line => line.is_locked()) {
    fail error.conflict("no line has been picked", code: "not_picked")
  }

  rest = split_off_unpicked(edit tx, picker, order, held)
  orders.close(edit tx, picker.viewer, order, :shipped)
  Noted { note: (), reply: Numbers { shipped: order.number, rest: rest?.number } }
}

fn show_shipment(picker: Picker, edit tx: Tx, numbers: Numbers) -> Shipment? {
  shipped = orders.show(picker.viewer, edit tx, numbers.shipped)
  Shipment {
    shipped,
    rest: numbers.rest.map(number => orders.show(picker.viewer, edit tx, number)),
  }
}

// Moves each line that isn't locked to a new order, and returns that, or none if they're all
// locked. `held` has all of `from`'s lines. They go whole, so the limits on lines still hold.
fn split_off_unpicked(edit tx: Tx, picker: Picker, from: Order, held: [Line]) -> Order? {
  claim if succeeds {
    every line in held {
      line.picker_id is not none or any lines.move(_, _, moved, _, _) returned _ {
        moved.line == line and moved.taken.quantity == line.portion.quantity
      }
    }
  }

  if held.all(line => line.is_locked()) { return none }
  counted = holdings.lines_by_item(held).map(same => Holding(same))
  parcels.check_picked_can_ship(counted) catch parcels.Refusal(refusal) { fail refused(refusal) }

  to = orders.open_beside(edit tx, picker.viewer, from, from.address)
  for line in held {
    if line.is_locked() { continue }
    whole = Departure(line, line.portion.quantity)
    lines.move(edit tx, picker.viewer, whole, to.id, none)
    history.add(edit tx, picker.viewer, whole, from, :order(to.number))
  }

  to
}

fn refused(refusal: parcels.Refusal) -> error.Error {
  reason: error.Sentence = match refusal {
    :splits_bundle => "only part of a bundle has been picked"
    :gift_stays_with_items => "a gift would be parted from its qualifying items"
  }

  error.conflict(reason, code: "{refusal}")
}
