// A purchase's history lists each time that some of its units were moved or cancelled.
import json { Json }
import sql { Row }
import server/db { Page, Tx }
import ./access { Viewer }
import ./lines { Departure }
import ./lists
import ./orders { Order }

// Why units were cancelled.
pub type Reason = shopper_request | out_of_stock | other
pub Reason is Json
pub Reason is Row

// Units either go to the order that has this number, or are cancelled.
pub type Destination = order(Text) | cancelled(Reason)

pub fn add(edit tx: Tx, viewer: Viewer, departure: Departure, from: Order, to: Destination) {
  Departure { line, taken, .. } = departure
  (to_order, reason): (Text?, Reason?) = match to {
    :order(number) => (number, none)
    :cancelled(why) => (none, why)
  }

  tx.execute("""
    insert into {access.movements(viewer).under_parent(line.purchase_id)}
      (item_key, quantity, from_order, to_order, reason, agent_id)
    values ({line.item.key}, {taken.quantity}, {from.number}, {to_order}, {reason},
      {viewer.account_id})
    """)
}

pub data Movement is Row {
  id: Int,  // Its place in its purchase's history, from 1. The row's id would count others' moves.
  item_key: Text,
  quantity: Int,
  from_order: Text,
  to_order: Text?,
  reason: Reason?,  // Cancelled units have this in place of an order to go to.
  agent_id: Int,
  moved_at: Moment,
}

pub Movement is Json {
  item_key as "item"
  from_order as "from"
  to_order as "to"
}

// Oldest first.
pub fn page(
  edit tx: Tx,
  viewer: Viewer,
  purchase_id: Int,
  wanted: db.PageRequest,
) -> Page<Movement> {
  seen = count_in(wanted.after else "0") else fail lists.bad_cursor()
  var items = tx.all<Movement>("""
    select row_number() over (order by movement.id) as id,
      item_key, quantity, from_order, to_order, reason, agent_id, moved_at
    from {access.movements(viewer)} where purchase_id = {purchase_id}
    order by movement.id offset {seen} limit {wanted.limit + 1}
    """)
  has_more = items.size > wanted.limit
  items.truncate(wanted.limit)
  Page { items, next: if has_more { "{seen + wanted.limit}" } else { none } }
}

fn count_in(text: Str) -> Size? { Size.of(try text.to_int()) }
