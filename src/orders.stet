// An order is a set of lines that will be delivered together.
import error
import format { Flat }
import json { Json }
import sql { Row }
import server/db { Page, Tx }
import server/http
import server/row
import server/verbs { Verbs }
import ./access { Viewer }
import ./addresses { Address }
import ./amounts { Amounts, Totals }
import ./lines { Line }
import ./lists { Paging }
import ./names { Name }
import ./requests { NoQuery }

pub fn add_routes(edit router: http.Router<Text>) {
  router.query("GET /orders", list)
  router.query("GET /orders/:number", get)
}

// An order is emptied when its last line moves to another, and cancelled when that's cancelled.
// Only an open one can change.
pub type Status = open | shipped | emptied | cancelled
pub Status is Json
pub Status is Row

// `purchase_id` is the purchase that it's numbered after. Its lines may be from others too.
pub data Order is Row {
  id: Int,
  number: Text,
  purchase_id: Int,
  customer: Text,
  currency: Text,
  address: Address,
  status: Status,
}

// Another shopper's order gets 404, as if it didn't exist.
pub fn find(edit tx: Tx, viewer: Viewer, number: Str) -> Order {
  claim if succeeds { viewer.may_see(result.customer) }

  order =
    error.found(tx.one<Order>("select * from {access.orders(viewer)} where number = {number}"))
  viewer.check_sees(order.customer)
  order
}

pub fn by_id(edit tx: Tx, viewer: Viewer, ids: [Int]) -> Map<Int, Order> {
  claim if succeeds {
    every _, order in result { viewer.may_see(order.customer) }
  }

  rows = tx.all<Order>("select * from {access.orders(viewer)} where id = any({ids}) order by id")
  var found = Map<Int, Order>()
  for order in take rows {
    viewer.check_sees(order.customer)
    found[order.id] = order
  }

  found
}

data NewOrder is Row {
  number: Text,
  purchase_id: Int,
  customer: Text,
  currency: Text,
  address: Address,
  status: Status,
}

// Adds an order with no lines, which has to get some in the same transaction.
pub fn open(
  edit tx: Tx,
  viewer: Viewer,
  number: Str,
  purchase_id: Int,
  customer: Str,
  currency: Str,
  address: Address,
) -> Order {
  new = NewOrder { number, purchase_id, customer, currency, address, status: :open }
  tx.insert(access.orders(viewer), new)
  find(edit tx, viewer, number)
}

// Opens an order to split `from` into. Those that come from 1001 are 1001.2, 1001.3 and so on.
pub fn open_beside(edit tx: Tx, viewer: Viewer, from: Order, address: Address) -> Order {
  count = row.required(
    tx.one<Int>(
      "select count(*) from {access.orders(viewer)} where purchase_id = {from.purchase_id}"
    )
  )
  (original, _) = from.number.cut('.')
  number = "{original}.{count + 1}"
  open(edit tx, viewer, number, from.purchase_id, from.customer, from.currency, address)
}

pub fn Order.check_open(self) {
  claim succeeds == (@status == :open)

  if @status != :open { fail @closed_error() }
}

pub fn Order.closed_error(self) -> error.Error {
  error.conflict("the order is {@status}", code: "order_{@status}")
}

pub fn Order.check_combines_with(self, other: Order) {
  claim succeeds == may_combine(self, other)

  if @customer != other.customer {
    fail error.conflict("the orders have different customers", code: "customer_differs")
  }

  if @currency != other.currency {
    fail error.conflict("the orders have different currencies", code: "currency_differs")
  }

  if not @address.agrees_with(other.address) {
    fail error.conflict("the orders have different addresses", code: "address_differs")
  }
}

pub spec fn may_combine(one: Order, other: Order) -> Bool {
  one.customer == other.customer
    and one.currency == other.currency
    and addresses.is_same_place(one.address, other.address)
}

pub fn close(edit tx: Tx, viewer: Viewer, order: Order, status: Status) {
  tx.must_change("update {access.orders(viewer)} set status = {status} where id = {order.id}")
}

pub data Summary is Json, Row {
  number: Text,
  customer: Text,
  currency: Text,
  address: Address,
  status: Status,
}

data Listed is Row { id: Int, summary: Summary }

// An empty value is refused, since ignoring it would list more than was asked for.
data Filter { customer: Name?, status: Status? }
Filter is http.Query { null_is_none = false }

fn list(
  viewer: Viewer,
  edit tx: Tx,
  request: http.Request,
  filter: Filter,
  paging: Paging,
) -> Page<Summary> {
  claim if succeeds {
    every order in result.items { viewer.may_see(order.customer) }
  }

  claim if succeeds and result.next is some(next) {
    any order in result.items { order.number == next }
  }

  lists.check_query<Filter>(request)
  var rows = access.orders(viewer)
  if filter.customer is some(customer) { rows = rows.where("customer = {customer}") }
  if filter.status is some(status) { rows = rows.where("status = {status}") }
  page = lists.page<Listed, access.Orders>(
    edit tx,
    rows.read_only(),
    paging.page(),
    cursor_of: listed => listed.summary.number,
    id_of: (same, number) => row_id(edit same, viewer, number),
  )
  items = page.items.map(listed => listed.summary)
  for order in items { viewer.check_sees(order.customer) }
  Page { items, next: page.next }
}

fn row_id(edit tx: Tx, viewer: Viewer, number: Str) -> Int? {
  tx.one<Int>("select id from {access.orders(viewer)} where number = {number}")
}

pub fn Order.summary(self) -> Summary {
  Order { number, customer, currency, address, status, .. } = self
  Summary { number, customer, currency, address, status }
}

pub data LineView is Json {
  id: Int,
  purchase: Text,
  item: Text,
  sku: Text,
  quantity: Int,
  unit_price: Int,
  bundle: Text?,
  gift_for: List<Text>,
  is_locked: Bool,
  amounts: Flat<Amounts>,
}

pub data OrderView is Json { summary: Flat<Summary>, totals: Totals, lines: List<LineView> }

fn get(viewer: Viewer, edit tx: Tx, number: Str, _query: NoQuery) -> OrderView {
  show(viewer, edit tx, number)
}

pub fn show(viewer: Viewer, edit tx: Tx, number: Str) -> OrderView {
  claim if succeeds { viewer.may_see(result.summary.value.customer) }

  order = find(edit tx, viewer, number)
  held = lines.in_order(edit tx, viewer, order.id)
  totals = amounts.totals(held.map(line => line.portion))
  OrderView { summary: Flat(order.summary()), totals, lines: line_views(edit tx, viewer, held) }
}

pub fn line_views(edit tx: Tx, viewer: Viewer, held: [Line]) -> List<LineView> {
  purchases = amounts.labels(edit tx, viewer, held.map(line => line.purchase_id))
  held.map(line => {
    labels = purchases.get(line.purchase_id) else panic("a line has a purchase")
    LineView {
      id: line.id,
      purchase: labels.number,
      item: line.item.key,
      sku: line.item.sku,
      quantity: line.portion.quantity,
      unit_price: line.portion.unit_price,
      bundle: line.item.bundle,
      gift_for: line.item.gift_for,
      is_locked: line.is_locked(),
      amounts: Flat(labels.amounts([line.portion])),
    }
  })
}
