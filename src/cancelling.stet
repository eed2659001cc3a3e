// Support agents cancel goods that haven't shipped.
import format { Flat }
import json { Json }
import server/db { Tx }
import server/http { Noted }
import server/verbs { Verbs }
import ./access { Agent }
import ./amounts { Amounts, Labels }
import ./asked_lines { AskedLines }
import ./cancelled_units { Cancelled }
import ./departures
import ./history { Reason }
import ./lines { Line }
import ./orders { Order, OrderView }
import ./refunds { Refund, Terms }
import ./requests { NoQuery }

pub fn add_routes(edit router: http.Router<Text>) {
  router.change_then("POST /orders/:number/cancel", cancel, show_cancelled)
  router.query("POST /orders/:number/cancel/preview", preview)
}

// With no `lines`, the whole order goes. A null is refused, since some clients send that for an
// empty list.
data Cancel { reason: Reason, lines: AskedLines? }
Cancel is Json { null_is_none = false }

// Returns each line that would lose units, and how many. Every refusal is made here, so a preview
// gets the same one.
fn Cancel.departures(self, order: Order, held: [Line]) -> List<(Line, Int)> {
  order.check_open()
  departures.planned(held, @lines else asked_lines.everything(held), :cancellation)
}

// All that's kept for a repeated request.
data Saved is Json { order: Text, cancellation_id: Int }

fn cancel(
  agent: Agent,
  edit tx: Tx,
  number: Str,
  _query: NoQuery,
  wanted: Cancel,
) -> Noted<(), Saved> {
  order = orders.find(edit tx, agent.viewer, number)
  held = lines.in_order(edit tx, agent.viewer, order.id)
  leaving = wanted.departures(order, held)

  cancellation_id = cancelled_units.begin(edit tx, agent, order.id)
  gone = leaving.map(((line, units)) => Cancelled(line, units))
  for at, (line, units) in leaving {
    lines.remove(edit tx, agent, line, units)
    cancelled_units.record(edit tx, agent, cancellation_id, gone[at])
    history.add(edit tx, agent.viewer, line, units, order, :cancelled(wanted.reason))
  }

  refunds.add(edit tx, agent, cancellation_id, refunds.owed(gone))
  if departures.takes_everything(held, leaving) {
    orders.close(edit tx, agent.viewer, order, :cancelled)
  }

  Noted { note: (), reply: Saved { order: order.number, cancellation_id } }
}

data CancelledView is Json {
  purchase: Text,
  item: Text,
  quantity: Int,
  unit_price: Int,
  amounts: Flat<Amounts>,
}

data Outcome is Json { order: OrderView, cancelled: List<CancelledView>, refunds: List<Refund> }

fn show_cancelled(agent: Agent, edit tx: Tx, saved: Saved) -> Outcome? {
  gone = cancelled_units.of_cancellation(edit tx, agent, saved.cancellation_id)
  purchases = amounts.labels(edit tx, agent.viewer, gone.map(each => each.purchase_id))
  Outcome {
    order: orders.show(agent.viewer, edit tx, saved.order),
    cancelled: views(gone, purchases),
    refunds: refunds.of_cancellation(edit tx, agent, saved.cancellation_id),
  }
}

data Preview is Json { cancelled: List<CancelledView>, refunds: List<Terms> }

fn preview(agent: Agent, edit tx: Tx, number: Str, _query: NoQuery, wanted: Cancel) -> Preview {
  order = orders.find(edit tx, agent.viewer, number)
  held = lines.in_order(edit tx, agent.viewer, order.id)
  gone = wanted.departures(order, held).map(((line, units)) => Cancelled(line, units))

  purchases = amounts.labels(edit tx, agent.viewer, gone.map(each => each.purchase_id))
  due = refunds.owed(gone).map(owed => {
    labels = purchases.get(owed.purchase_id) else panic("a refund has a purchase")
    Terms {
      purchase: labels.number,
      payment: labels.payment_references[owed.position],
      currency: order.currency,
      amount: owed.amount,
      status: :due,
    }
  })

  Preview { cancelled: views(gone, purchases), refunds: due }
}

fn views(gone: [Cancelled], purchases: Map<Int, Labels>) -> List<CancelledView> {
  gone.map(each => {
    labels = purchases.get(each.purchase_id) else panic("cancelled units have a purchase")
    CancelledView {
      purchase: labels.number,
      item: each.item.key,
      quantity: each.portion.quantity,
      unit_price: each.portion.unit_price,
      amounts: Flat(labels.amounts([each.portion])),
    }
  })
}
