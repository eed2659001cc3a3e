// A line is some units of one item, in one order.
import sql { Row }
import server/db { Tx }
import ./access { Viewer }
import ./items { Item }
import ./money { Cents }
import ./portions { Portion, Units }

pub data Line {
  id: Int,
  order_id: Int,
  purchase_id: Int,
  item: Item,
  portion: Portion,
  picker_id: Int?,  // Who locked it, if it's being picked.
}

pub fn Line.is_locked(self) -> Bool { @picker_id is not none }

data Stored is Row {
  id: Int,
  order_id: Int,
  purchase_id: Int,
  item: Item,
  units: Units,
  line_tax: Cents,
  discounts: List<Cents>,
  payments: List<Cents>,
  picker_id: Int?,
}

pub fn in_order(edit tx: Tx, viewer: Viewer, order_id: Int) -> List<Line> {
  load(edit tx, viewer, access.lines(viewer).where("order_id = {order_id}").read_only())
}

pub fn of_purchase(edit tx: Tx, viewer: Viewer, purchase_id: Int) -> List<Line> {
  load(edit tx, viewer, access.lines(viewer).where("purchase_id = {purchase_id}").read_only())
}

fn load(edit tx: Tx, viewer: Viewer, rows: sql.Rows<access.Lines>) -> List<Line> {
  found = tx.all<Stored>("""
    select item.*, line.id, line.order_id, line.quantity as units, line.tax as line_tax,
      line.discounts, line.payments, line.picker_id
    from {rows} join {access.items(viewer)}
      on item.purchase_id = line.purchase_id and item.key = line.item_key
    order by item.purchase_id, item.position, line.id
    """)
  found.map(stored => {
    Stored { id, order_id, purchase_id, item, units, line_tax, discounts, payments, picker_id } =
      stored
    portion = Portion.of(units, item.unit_price, line_tax, discounts, payments)
      else panic("a line's money added up when it was saved")
    Line { id, order_id, purchase_id, item, portion, picker_id }
  })
}
