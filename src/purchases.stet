// The shop records each order that a shopper places. That's a purchase, which never changes, and
// its goods start out in one order of the same number.
import error
import sql { Row }
import server/db { Tx }
import server/http { Created, Noted }
import server/verbs { Verbs }
import ./access { Shop }
import ./checkout { NewPurchase }
import ./lines { NewLine }
import ./money { Cents }
import ./orders
import ./requests { NoQuery }
import ./tracking { PurchaseView }

pub fn add_routes(edit router: http.Router<Text>) {
  router.change_then("POST /purchases", record, show_recorded)
}

data DiscountRow is Row { position: Int, code: Text, amount: Cents }
data PaymentRow is Row { position: Int, reference: Text, amount: Cents }

fn record(shop: Shop, edit tx: Tx, _query: NoQuery, new: NewPurchase) -> Noted<(), Text> {
  bought = new.checked_items()
  priced = new.priced()

  viewer = shop.viewer
  NewPurchase { number, customer, currency, address, .. } = new
  id = tx.execute_one<Int>("""
    insert into {access.purchases(viewer)} (number, customer, currency)
    values ({number}, {customer}, {currency}) on conflict (number) do nothing returning id
    """)
    else fail error.conflict("a purchase has that number already", code: "number_taken")

  _ = tx.insert_all(access.items(viewer).under_parent(id), bought)
  _ = tx.insert_all(
    access.discounts(viewer).under_parent(id),
    List.filled_by(priced.discounts.size, position => {
      discount = priced.discounts[position]
      DiscountRow { position, code: discount.code, amount: discount.amount }
    }),
  )
  _ = tx.insert_all(
    access.payments(viewer).under_parent(id),
    List.filled_by(priced.payments.size, position => {
      payment = priced.payments[position]
      PaymentRow { position, reference: payment.reference, amount: payment.amount }
    }),
  )

  order = orders.open(edit tx, viewer, number, id, customer, currency, address)
  _ = tx.insert_all(
    access.lines(viewer).under_parent(id),
    bought.map(item => NewLine(order.id, item, priced.portions[item.position])),
  )
  Noted { note: (), reply: number }
}

fn show_recorded(shop: Shop, edit tx: Tx, number: Text) -> Created<PurchaseView>? {
  Created(tracking.show(shop.viewer, edit tx, number))
}
