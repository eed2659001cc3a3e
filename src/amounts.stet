// Money as replies show it.
import json { Json }
import sql { Row }
import server/db { Tx }
import ./access { Viewer }
import ./portions { Portion }

pub data Totals is Json { subtotal: Int, discount: Int, tax: Int, paid: Int }

pub fn totals(portions: [Portion]) -> Totals {
  claim result.paid == portions.sum(portion => portion.payments.sum())
  claim result.paid == result.subtotal - result.discount + result.tax

  Totals {
    subtotal: portions.sum(portion => portion.quantity * portion.unit_price),
    discount: portions.sum(portion => portion.discounts.sum()),
    tax: portions.sum(portion => portion.tax),
    paid: portions.sum(portion => portion.payments.sum()),
  }
}

pub data Discount is Json { code: Text, amount: Int }

// `position` is its place in its purchase, since two payments may share a reference.
pub data Payment { reference: Text, amount: Int, position: Int = 0 }
pub Payment is Json { skip position }

// A purchase's number, and the names of its discounts and payments, by position.
pub data Labels is Row { id: Int, number: Text, codes: List<Text>, payment_references: List<Text> }

pub fn labels(edit tx: Tx, viewer: Viewer, purchase_ids: [Int]) -> Map<Int, Labels> {
  found = tx.all<Labels>("""
    select purchase.id, purchase.number,
      array(select discount.code from {access.discounts(viewer)}
        where discount.purchase_id = purchase.id order by discount.position) as codes,
      array(select payment.reference from {access.payments(viewer)}
        where payment.purchase_id = purchase.id order by payment.position) as payment_references
    from {access.purchases(viewer)} where purchase.id = any({purchase_ids})
    """)
  Map.of(found, each => (each.id, copy each))
}

pub data Amounts is Json { totals: Totals, discounts: List<Discount>, payments: List<Payment> }

// Adds up some portions of this purchase. It leaves out a discount or a payment that isn't in them.
pub fn Labels.amounts(self, portions: [Portion]) -> Amounts {
  var discounts = List<Discount>(), payments = List<Payment>()
  for at, code in @codes {
    amount = portions.sum(portion => portion.discounts[at])
    if amount > 0 { discounts.push(Discount { code, amount }) }
  }

  for at, reference in @payment_references {
    amount = portions.sum(portion => portion.payments[at])
    if amount > 0 { payments.push(Payment { reference, amount, position: at }) }
  }

  Amounts { totals: totals(portions), discounts, payments }
}
