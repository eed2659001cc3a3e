// Units that have been cancelled, with the money that they had.
import sql { Row }
import server/db { Tx }
import server/row
import ./access { Agent, Viewer }
import ./items { Item }
import ./lines { Departure }
import ./portions { Portion, StoredPortion }

pub data Cancelled { purchase_id: Int, item: Frozen<Item>, portion: Portion }

pub fn Cancelled.new(departure: Departure) -> Cancelled {
  Departure { line, taken, .. } = departure
  Cancelled { purchase_id: line.purchase_id, item: line.item, portion: taken }
}

// What one cancellation took of each item.
pub fn of_cancellation(edit tx: Tx, agent: Agent, cancellation_id: Int) -> List<Cancelled> {
  rows = access.cancelled_lines(agent.viewer).where("cancellation_id = {cancellation_id}")
  load(edit tx, agent.viewer, rows.read_only())
}

// All that's been cancelled of each item. There's no limit on cancellations, so that's kept as a
// running total.
pub fn of_purchase(edit tx: Tx, viewer: Viewer, purchase_id: Int) -> List<Cancelled> {
  rows = access.cancelled_items(viewer).where("purchase_id = {purchase_id}")
  load(edit tx, viewer, rows.read_only())
}

data Stored is Row { purchase_id: Int, item: Item, portion: StoredPortion }

// Reads rows of either table of cancelled units, by purchase and then by item.
fn load<T: sql.Named>(edit tx: Tx, viewer: Viewer, rows: sql.Rows<T>) -> List<Cancelled> {
  found = tx.all<Stored>("""
    select item.*, gone.quantity as units, gone.tax as units_tax, gone.discounts, gone.payments
    from {rows} gone join {access.items(viewer)}
      on item.purchase_id = gone.purchase_id and item.key = gone.item_key
    order by item.purchase_id, item.position
    """)
  found.map(stored => {
    Stored { purchase_id, item, portion } = stored
    Cancelled { purchase_id, portion: portion.at_price(item.unit_price), item: Frozen.of(item) }
  })
}

// Adds a cancellation that has taken nothing yet, and returns its id.
pub fn begin(edit tx: Tx, agent: Agent, order_id: Int) -> Int {
  rows = access.cancellations(agent.viewer).under_parent(order_id)
  row.required(tx.execute_one<Int>("insert into {rows} (cancelled_at) values (now()) returning id"))
}

// Saves what a cancellation took of one item, and adds it to that item's total.
pub fn record(edit tx: Tx, agent: Agent, cancellation_id: Int, gone: Cancelled) {
  Cancelled { purchase_id, item, portion } = gone
  tx.execute("""
    insert into {access.cancelled_lines(agent.viewer).under_parent(purchase_id)}
      (cancellation_id, item_key, quantity, tax, discounts, payments)
    values ({cancellation_id}, {item.key}, {portion.quantity}, {portion.tax},
      {portion.discounts}::bigint[], {portion.payments}::bigint[])
    """)

  rows = access.cancelled_items(agent.viewer)
  same = rows.where("purchase_id = {purchase_id} and item_key = {item.key}")
  if load(edit tx, agent.viewer, same.read_only()).first() is some(earlier) {
    total = earlier.portion.plus(portion)
    tx.must_change("""
      update {same} set quantity = {total.quantity}, tax = {total.tax},
        discounts = {total.discounts}::bigint[], payments = {total.payments}::bigint[]
      """)
  } else {
    tx.execute("""
      insert into {rows.under_parent(purchase_id)} (item_key, quantity, tax, discounts, payments)
      values ({item.key}, {portion.quantity}, {portion.tax},
        {portion.discounts}::bigint[], {portion.payments}::bigint[])
      """)
  }
}
