// Works out which of a purchase's goods each discount and payment was for.
import ./money { Cents }
import ./portions { Portion, Units }

pub data Goods { quantity: Units, unit_price: Cents, tax: Cents }
  where quantity > 0, quantity * unit_price + tax <= money.max_cents

// A discount or a payment. `covers` has the positions of the goods that it may go toward.
pub data Credit { amount: Cents, covers: Set<Int> }

pub type Refusal = discount_too_large | overpaid | underpaid

// Returns a portion for each of the goods. The discounts are applied in order, and then the
// payments, each in proportion to what's still owed for the goods that it covers.
pub fn apportion(goods: [Goods], discounts: [Credit], payments: [Credit]) -> List<Portion> {
  claim if succeeds { result.size == goods.size }
  claim if succeeds {
    every i, portion in result {
      portion.quantity == goods[i].quantity
        and portion.unit_price == goods[i].unit_price
        and portion.tax == goods[i].tax
    }
  }

  claim if succeeds {
    every at, discount in discounts { is_spread(discount, result.map(each => each.discounts[at])) }
  }

  claim if succeeds {
    every at, payment in payments { is_spread(payment, result.map(each => each.payments[at])) }
  }

  var owed: List<Cents> = goods.map(each => each.quantity * each.unit_price)
  discounted = spread_all(edit owed, discounts) else fail Refusal.discount_too_large
  money.deposit(edit owed, goods.map(each => each.tax))
  paid = spread_all(edit owed, payments) else fail Refusal.overpaid

  var made = List<Portion>()
  for i, each in goods {
    made.push(
      Portion.of(each.quantity, each.unit_price, each.tax, column(discounted, i), column(paid, i))
        else fail Refusal.underpaid
    )
  }

  made
}

// Whether the shares add up to the credit, and only goods that it covers have any.
spec fn is_spread(credit: Credit, shares: [Cents]) -> Bool {
  shares.sum() == credit.amount and every i, share in shares { share == 0 or credit.covers.has(i) }
}

// Returns a row of shares for each credit, or none if one is more than its goods still owe.
fn spread_all(edit owed: List<Cents>, credits: [Credit]) -> List<List<Cents>>? {
  claim owed.size == (old owed).size
  claim if result is some(rows) {
    rows.size == credits.size
      and every at, row in rows { row.size == owed.size and is_spread(credits[at], row) }
  }

  var rows = List<List<Cents>>()
  for credit in credits { rows.push(try spread(edit owed, credit)) }
  rows
}

fn spread(edit owed: List<Cents>, credit: Credit) -> List<Cents>? {
  claim owed.size == (old owed).size
  claim if result is some(shares) { shares.size == owed.size and is_spread(credit, shares) }

  var covered: List<Cents> =
    List.filled_by(owed.size, i => if credit.covers.has(i) { owed[i] } else { 0 })
  if credit.amount > covered.sum() { return none }
  shares = money.draw(edit covered, credit.amount)
  for i, share in shares { owed[i] -= share }
  shares
}

fn column(rows: [List<Cents>], at: Int) -> List<Cents> { rows.map(row => row[at]) }
