// Support agents cancel goods that haven't shipped.
import format { Flat }
import json { Json }
import server/db { Tx }
import server/http { Noted }
import server/verbs { Verbs }
import ./access { Agent }
import ./amounts { Amounts, Labels }
import ./asked_lines { AskedLines }
import ./cancelled_units { Cancelled }
import ./departures
import ./history { Reason }
import ./lines { Departure }
import ./orders { Order, OrderView }
import ./refunds { Refund, Terms }
import ./requests { NoQuery }

pub fn add_routes(edit router: http.Router<Text>) {
  router.change_then("POST /orders/:number/cancel", cancel, show_cancelled)
  router.query("POST /orders/:number/cancel/preview", preview)
}

// With no `lines`, the whole order goes. A null is refused, since some clients send that for an
// empty list.
data Cancel { reason: Reason, lines: AskedLines? }
Cancel is Json { null_is_none = false }

// What a cancellation would do to an order.
data Proposal {
  order: Order,
  leaving: List<Departure>,
  gone: List<Cancelled>,
  takes_everything: Bool,
}

// Every refusal is made here, so a preview gets the same one.
fn propose(edit tx: Tx, agent: Agent, number: Str, wanted: Cancel) -> Proposal {
  order = orders.find(edit tx, agent.viewer, number)
  held = lines.in_order(edit tx, agent.viewer, order.id)
  order.check_open()
  leaving = departures.planned(held, wanted.lines else asked_lines.everything(held), :cancellation)
  gone = leaving.map(departure => Cancelled(departure))
  takes_everything = departures.takes_everything(held, leaving)
  Proposal { order, leaving, gone, takes_everything }
}

// All that's kept for a repeated request.
data Saved is Json { order: Text, cancellation_id: Int }

fn cancel(
  agent: Agent,
  edit tx: Tx,
  number: Str,
  _query: NoQuery,
  wanted: Cancel,
) -> Noted<(), Saved> {
  Proposal { order, leaving, gone, takes_everything } = propose(edit tx, agent, number, wanted)
  cancellation_id = cancelled_units.begin(edit tx, agent, order.id)
  for at, departure in leaving {
    lines.remove(edit tx, agent, departure)
    cancelled_units.record(edit tx, agent, cancellation_id, gone[at])
    history.add(edit tx, agent.viewer, departure, order, :cancelled(wanted.reason))
  }

  refunds.add(edit tx, agent, cancellation_id, refunds.owed(gone))
  if takes_everything { orders.close(edit tx, agent.viewer, order, :cancelled) }
  Noted { note: (), reply: Saved { order: order.number, cancellation_id } }
}

data CancelledView is Json {
  purchase: Text,
  item: Text,
  quantity: Int,
  unit_price: Int,
  amounts: Flat<Amounts>,
}

data Outcome is Json { order: OrderView, cancelled: List<CancelledView>, refunds: List<Refund> }

fn show_cancelled(agent: Agent, edit tx: Tx, saved: Saved) -> Outcome? {
  gone = cancelled_units.of_cancellation(edit tx, agent, saved.cancellation_id)
  purchases = amounts.labels(edit tx, agent.viewer, gone.map(each => each.purchase_id))
  Outcome {
    order: orders.show(agent.viewer, edit tx, saved.order),
    cancelled: views(gone, purchases),
    refunds: refunds.of_cancellation(edit tx, agent, saved.cancellation_id),
  }
}

data Preview is Json { cancelled: List<CancelledView>, refunds: List<Terms> }

fn preview(agent: Agent, edit tx: Tx, number: Str, _query: NoQuery, wanted: Cancel) -> Preview {
  Proposal { order, gone, .. } = propose(edit tx, agent, number, wanted)
  purchases = amounts.labels(edit tx, agent.viewer, gone.map(each => each.purchase_id))
  due = refunds.owed(gone).map(owed => {
    labels = purchases.get(owed.purchase_id) else panic("a refund has a purchase")
    Terms {
      purchase: labels.number,
      payment: labels.payment_references[owed.position],
      currency: order.currency,
      amount: owed.amount,
      status: :due,
    }
  })

  Preview { cancelled: views(gone, purchases), refunds: due }
}

fn views(gone: [Cancelled], purchases: Map<Int, Labels>) -> List<CancelledView> {
  gone.map(each => {
    labels = purchases.get(each.purchase_id) else panic("cancelled units have a purchase")
    CancelledView {
      purchase: labels.number,
      item: each.item.key,
      quantity: each.portion.quantity,
      unit_price: each.portion.unit_price,
      amounts: Flat(labels.amounts([each.portion])),
    }
  })
}
