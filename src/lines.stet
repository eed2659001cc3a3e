// A line is some units of one item, in one order.
import sql { Row }
import server/db { Tx }
import ./access { Agent, Picker, Viewer }
import ./ids
import ./items { Item }
import ./money { Cents }
import ./portions { Portion, StoredPortion, Units }

// Callers know a line by its `id`, which is random. The row's own id counts every customer's lines,
// so it never leaves this module.
pub type Line {
  row_id: Int,
  pub readonly id: Int,
  pub readonly order_id: Int,
  pub readonly purchase_id: Int,
  pub readonly item: Frozen<Item>,  // An item can be large, so its lines share it.
  pub readonly portion: Portion,
  pub readonly picker_id: Int?,  // Who locked it, if it's being picked.
}

pub fn Line.is_locked(self) -> Bool { @picker_id is not none }

data Stored is Row {
  row_id: Int,
  id: Int,
  order_id: Int,
  purchase_id: Int,
  item_key: Text,
  portion: StoredPortion,
  picker_id: Int?,
}

pub fn in_order(edit tx: Tx, viewer: Viewer, order_id: Int) -> List<Line> {
  load(edit tx, viewer, access.lines(viewer).where("order_id = {order_id}").read_only())
}

pub fn of_purchase(edit tx: Tx, viewer: Viewer, purchase_id: Int) -> List<Line> {
  load(edit tx, viewer, access.lines(viewer).where("purchase_id = {purchase_id}").read_only())
}

pub fn find(edit tx: Tx, picker: Picker, order_id: Int, id: Int) -> Line? {
  viewer = picker.viewer
  rows = access.lines(viewer).where("order_id = {order_id} and coalesce(public_id, id) = {id}")
  load(edit tx, viewer, rows.read_only()).first()
}

pub fn most_in_a_purchase(edit tx: Tx, viewer: Viewer, purchase_ids: [Int]) -> Int {
  counts = tx.all<Int>("""
    select count(*) from {access.lines(viewer)}
    where purchase_id = any({purchase_ids}) group by purchase_id
    """)
  counts.max() else 0
}

fn load(edit tx: Tx, viewer: Viewer, rows: sql.Rows<access.Lines>) -> List<Line> {
  bought = items_of(edit tx, viewer, rows)
  found = tx.all<Stored>("""
    select line.id as row_id, coalesce(line.public_id, line.id) as id, line.order_id,
      line.purchase_id, line.item_key, line.quantity as units, line.tax as units_tax,
      line.discounts, line.payments, line.picker_id
    from {rows} order by line.id
    """)
  var loaded = found.map(stored => {
    Stored { row_id, id, order_id, purchase_id, item_key, picker_id, .. } = stored
    item = bought.get((purchase_id, copy item_key)) else panic("a line has an item")
    portion = stored.portion.at_price(item.unit_price)
    Line { row_id, id, order_id, purchase_id, item, portion, picker_id }
  })

  loaded.sort_by(line => (line.purchase_id, line.item.position))
  loaded
}

data StoredItem is Row { purchase_id: Int, item: Item }

// Reads each of these lines' items once, and returns them by their purchase's id and their key.
fn items_of(
  edit tx: Tx,
  viewer: Viewer,
  rows: sql.Rows<access.Lines>,
) -> Map<(Int, Text), Frozen<Item>> {
  found = tx.all<StoredItem>("""
    select item.* from {access.items(viewer)}
    where (item.purchase_id, item.key) in (select line.purchase_id, line.item_key from {rows})
    """)
  Map.of(found, each => ((each.purchase_id, copy each.item.key), Frozen.of(each.item)))
}

pub data NewLine is Row {
  public_id: Int,
  order_id: Int,
  item_key: Text,
  quantity: Units,
  tax: Cents,
  discounts: List<Cents>,
  payments: List<Cents>,
}

pub fn NewLine.new(order_id: Int, item: Item, portion: Portion) -> NewLine {
  Portion { quantity, tax, discounts, payments, .. } = portion
  NewLine {
    public_id: ids.random(),
    order_id,
    item_key: item.key,
    quantity,
    tax,
    discounts,
    payments,
  }
}

// Returns the unlocked line that has the same item as `line`. An order has at most one.
pub fn unlocked_twin(in_order: [Line], line: Line) -> read Line? {
  claim if result is some(twin) { in_order.has(twin) and is_unlocked_twin(twin, line) }

  in_order.first_where(other => {
    not other.is_locked()
      and other.purchase_id == line.purchase_id
      and other.item.key == line.item.key
  })
}

pub spec fn is_unlocked_twin(twin: Line, line: Line) -> Bool {
  twin.picker_id is none and twin.purchase_id == line.purchase_id and twin.item.key == line.item.key
}

// A line that's divided into the units that leave its order and those that stay, each with their
// money.
pub type Departure {
  pub readonly line: Line,
  pub readonly taken: Portion,
  pub readonly left: Portion,
}
  claim portions.add_up(@taken, @left, @line.portion)

pub fn Departure.new(line: Line, units: Units) -> Departure {
  claim result.line == line and result.taken.quantity == units

  (taken, left) = line.portion.divide(units)
  Departure { line, taken, left }
}

// Moves units to another order, where they join `twin` if there's one. Otherwise a line that goes
// whole keeps its id.
pub fn move(edit tx: Tx, viewer: Viewer, departure: Departure, order_id: Int, twin: read Line?) {
  require not departure.line.is_locked()

  Departure { line, taken, left } = departure
  rows = access.lines(viewer)
  if left.quantity == 0 and twin is none {
    return tx.must_change("update {rows} set order_id = {order_id} where id = {line.row_id}")
  }

  set_portion(edit tx, viewer, line, left)
  if twin is some(joined) {
    set_portion(edit tx, viewer, joined, joined.portion.plus(taken))
  } else {
    tx.insert(rows.under_parent(line.purchase_id), NewLine(order_id, line.item, taken))
  }
}

// Takes units out of their order, for the caller to record as cancelled.
pub fn remove(edit tx: Tx, agent: Agent, departure: Departure) {
  require not departure.line.is_locked()

  set_portion(edit tx, agent.viewer, departure.line, departure.left)
}

pub fn lock(edit tx: Tx, picker: Picker, line: Line) {
  tx.must_change("""
    update {access.lines(picker.viewer)} set picker_id = {picker.viewer.account_id}
    where id = {line.row_id}
    """)
}

// `twin` has any units of the same item that came while the line was locked. They now join it.
pub fn unlock(edit tx: Tx, picker: Picker, line: Line, twin: read Line?) {
  rows = access.lines(picker.viewer)
  if twin is some(joining) {
    tx.must_change("delete from {rows} where id = {joining.row_id}")
  }

  tx.must_change("update {rows} set picker_id = null where id = {line.row_id}")
  if twin is some(joining) {
    set_portion(edit tx, picker.viewer, line, line.portion.plus(joining.portion))
  }
}

// A line that's left with no units has no money either, and is deleted.
fn set_portion(edit tx: Tx, viewer: Viewer, line: Line, portion: Portion) {
  if portion.quantity == 0 {
    return tx.must_change("delete from {access.lines(viewer)} where id = {line.row_id}")
  }

  tx.must_change("""
    update {access.lines(viewer)}
    set quantity = {portion.quantity}, tax = {portion.tax},
      discounts = {portion.discounts}::bigint[], payments = {portion.payments}::bigint[]
    where id = {line.row_id}
    """)
}
