// Units that have been cancelled, with the money that they had.
import sql { Row }
import server/db { Tx }
import server/row
import ./access { Agent, Viewer }
import ./items { Item }
import ./lines { Departure }
import ./money { Cents }
import ./portions { Portion, Units }

pub data Cancelled { purchase_id: Int, item: Frozen<Item>, portion: Portion }

pub fn Cancelled.new(departure: Departure) -> Cancelled {
  Departure { line, taken, .. } = departure
  Cancelled { purchase_id: line.purchase_id, item: line.item, portion: taken }
}

// What one cancellation took, by purchase and then by item.
pub fn of_cancellation(edit tx: Tx, agent: Agent, cancellation_id: Int) -> List<Cancelled> {
  found = tx.all<Stored>("""
    select item.*, cancelled_line.quantity as units, cancelled_line.tax as units_tax,
      cancelled_line.discounts, cancelled_line.payments
    from {access.cancelled_lines(agent.viewer)} join {access.items(agent.viewer)}
      on item.purchase_id = cancelled_line.purchase_id and item.key = cancelled_line.item_key
    where cancelled_line.cancellation_id = {cancellation_id}
    order by item.purchase_id, item.position
    """)
  found.map(stored => stored.cancelled())
}

// All that's been cancelled of each item. There's no limit on cancellations, so that's kept as a
// running total.
pub fn of_purchase(edit tx: Tx, viewer: Viewer, purchase_id: Int) -> List<Cancelled> {
  rows = access.cancelled_items(viewer).where("purchase_id = {purchase_id}")
  totals(edit tx, viewer, rows.read_only())
}

fn totals(edit tx: Tx, viewer: Viewer, rows: sql.Rows<access.CancelledItems>) -> List<Cancelled> {
  found = tx.all<Stored>("""
    select item.*, cancelled_item.quantity as units, cancelled_item.tax as units_tax,
      cancelled_item.discounts, cancelled_item.payments
    from {rows} join {access.items(viewer)}
      on item.purchase_id = cancelled_item.purchase_id and item.key = cancelled_item.item_key
    """)
  found.map(stored => stored.cancelled())
}

data Stored is Row {
  purchase_id: Int,
  item: Item,
  units: Units,
  units_tax: Cents,
  discounts: List<Cents>,
  payments: List<Cents>,
}

fn Stored.cancelled(self) -> Cancelled {
  portion = Portion.of(@units, @item.unit_price, @units_tax, @discounts, @payments)
    else panic("cancelled money added up when it was saved")
  Cancelled { purchase_id: @purchase_id, item: Frozen.of(@item), portion }
}

// Adds a cancellation that has taken nothing yet, and returns its id.
pub fn begin(edit tx: Tx, agent: Agent, order_id: Int) -> Int {
  rows = access.cancellations(agent.viewer).under_parent(order_id)
  row.required(tx.execute_one<Int>("insert into {rows} (cancelled_at) values (now()) returning id"))
}

// Saves what a cancellation took of one item, and adds it to that item's total.
pub fn record(edit tx: Tx, agent: Agent, cancellation_id: Int, gone: Cancelled) {
  Cancelled { purchase_id, item, portion } = gone
  tx.execute("""
    insert into {access.cancelled_lines(agent.viewer).under_parent(purchase_id)}
      (cancellation_id, item_key, quantity, tax, discounts, payments)
    values ({cancellation_id}, {item.key}, {portion.quantity}, {portion.tax},
      {portion.discounts}::bigint[], {portion.payments}::bigint[])
    """)

  rows = access.cancelled_items(agent.viewer)
  same = rows.where("purchase_id = {purchase_id} and item_key = {item.key}")
  if totals(edit tx, agent.viewer, same.read_only()).first() is some(earlier) {
    total = earlier.portion.plus(portion)
    tx.must_change("""
      update {same} set quantity = {total.quantity}, tax = {total.tax},
        discounts = {total.discounts}::bigint[], payments = {total.payments}::bigint[]
      """)
  } else {
    tx.execute("""
      insert into {rows.under_parent(purchase_id)} (item_key, quantity, tax, discounts, payments)
      values ({item.key}, {portion.quantity}, {portion.tax},
        {portion.discounts}::bigint[], {portion.payments}::bigint[])
      """)
  }
}
