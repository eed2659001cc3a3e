// The shopper's original order number shows where every item went, and what was paid for it.
import error
import format { Flat }
import json { Json }
import sql { Row }
import server/db { Page, Tx }
import server/http
import server/verbs { Verbs }
import ./access { Viewer }
import ./amounts { Amounts, Discount, Labels, Payment, Totals }
import ./cancelled_units
import ./history { Movement }
import ./items { Item }
import ./lines { Line }
import ./lists { NoFilter, Paging }
import ./orders { Order, Status, Summary }
import ./portions { Portion }
import ./refunds { Sums }
import ./requests { NoQuery }

pub fn add_routes(edit router: http.Router<Text>) {
  router.query("GET /purchases/:number", get)
  router.query("GET /purchases/:number/moves", list_moves)
}

data Purchase is Row { id: Int, number: Text, customer: Text, currency: Text, recorded_at: Moment }

fn find(edit tx: Tx, viewer: Viewer, number: Str) -> Purchase {
  claim if succeeds { viewer.may_see(result.customer) }

  rows = access.purchases(viewer)
  purchase = error.found(tx.one<Purchase>("select * from {rows} where number = {number}"))
  viewer.check_sees(purchase.customer)
  purchase
}

// Where some of an item's units are now.
data Placement is Json {
  line: Int,
  order: Text,
  status: Status,
  quantity: Int,
  is_locked: Bool,
  amounts: Flat<Amounts>,
}

data CancelledUnits is Json { quantity: Int, amounts: Flat<Amounts> }

data ItemView is Json {
  key: Text,
  sku: Text,
  quantity: Int,
  unit_price: Int,
  bundle: Text?,
  gift_for: List<Text>,
  amounts: Flat<Amounts>,
  lines: List<Placement>,
  cancelled: CancelledUnits?,
}

data PaymentView is Json { payment: Flat<Payment>, refunds: Flat<Sums> }

pub data PurchaseView is Json {
  number: Text,
  customer: Text,
  currency: Text,
  recorded_at: Moment,
  totals: Totals,
  discounts: List<Discount>,
  payments: List<PaymentView>,
  refunds: Flat<Sums>,
  items: List<ItemView>,
  orders: List<Summary>,  // Those that have any of its goods.
}

fn get(viewer: Viewer, edit tx: Tx, number: Str, _query: NoQuery) -> PurchaseView {
  show(viewer, edit tx, number)
}

// Every amount is added up from the lines as they are now, and what's been cancelled.
pub fn show(viewer: Viewer, edit tx: Tx, number: Str) -> PurchaseView {
  claim if succeeds { viewer.may_see(result.customer) }
  claim if succeeds {
    every order in result.orders { viewer.may_see(order.customer) }
  }

  purchase = find(edit tx, viewer, number)
  all_labels = amounts.labels(edit tx, viewer, [purchase.id])
  labels = all_labels.get(purchase.id) else panic("the purchase was just found")
  sold = lines.of_purchase(edit tx, viewer, purchase.id)
  gone = cancelled_units.of_purchase(edit tx, viewer, purchase.id)
  holders = orders.by_id(edit tx, viewer, sold.map(line => line.order_id))

  var by_item = Map<Int, Whereabouts>()
  for line in sold {
    by_item.get_or_insert(line.item.position, Whereabouts { item: line.item }).lines.push(line)
  }

  for each in gone {
    by_item.get_or_insert(each.item.position, Whereabouts { item: each.item }).cancelled =
      each.portion
  }

  bought = by_item.values().sorted_by(each => each.item.position)
  portions = bought.flat_map(each => each.portions())
  Amounts { totals, discounts, payments } = labels.amounts(portions)
  sums = refunds.sums(edit tx, viewer, purchase.id)
  PurchaseView {
    number: purchase.number,
    customer: purchase.customer,
    currency: purchase.currency,
    recorded_at: purchase.recorded_at,
    totals,
    discounts,
    payments: payments.map(payment => {
      PaymentView { payment: Flat(payment), refunds: Flat(sums[payment.position]) }
    }),
    refunds: Flat(Sums {
      refund_due: sums.sum(each => each.refund_due),
      refunded: sums.sum(each => each.refunded),
    }),
    items: bought.map(each => item_view(each, labels, holders)),
    orders: holders.map((_, order) => order.summary()),
  }
}

// All of one item's units.
data Whereabouts { item: Frozen<Item>, lines: List<Line> = [], cancelled: Portion? = none }

fn Whereabouts.portions(self) -> List<Portion> {
  var portions = @lines.map(line => line.portion)
  if @cancelled is some(portion) { portions.push(portion) }
  portions
}

fn item_view(units: Whereabouts, labels: Labels, holders: Map<Int, Order>) -> ItemView {
  item = units.item
  ItemView {
    key: item.key,
    sku: item.sku,
    quantity: item.quantity,
    unit_price: item.unit_price,
    bundle: item.bundle,
    gift_for: item.gift_for,
    amounts: Flat(labels.amounts(units.portions())),
    lines: units.lines.map(line => {
      order = holders.get(line.order_id) else panic("a customer's lines are in their own orders")
      Placement {
        line: line.id,
        order: order.number,
        status: order.status,
        quantity: line.portion.quantity,
        is_locked: line.is_locked(),
        amounts: Flat(labels.amounts([line.portion])),
      }
    }),
    cancelled: units.cancelled.map(portion => {
      CancelledUnits { quantity: portion.quantity, amounts: Flat(labels.amounts([portion])) }
    }),
  }
}

fn list_moves(
  viewer: Viewer,
  edit tx: Tx,
  number: Str,
  request: http.Request,
  paging: Paging,
) -> Page<Movement> {
  lists.check_query<NoFilter>(request)
  purchase = find(edit tx, viewer, number)
  history.page(edit tx, viewer, purchase.id, paging.page())
}
