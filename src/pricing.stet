// Works out which of a purchase's goods each discount and payment was for.
part pricing_lemmas

import ./money { Cents }
import ./portions { Portion, Units }

pub data Goods { quantity: Units, unit_price: Cents, tax: Cents }
  where quantity > 0, quantity * unit_price + tax <= money.max_cents

// A discount or a payment. `covers` has the positions of the goods that it may go toward.
pub data Credit { amount: Cents, covers: Set<Int> }

pub type Refusal = discount_too_large | overpaid | underpaid

// Returns a portion for each of the goods. The discounts are applied in order, and then the
// payments, each in proportion to what's still owed for the goods that it covers.
pub fn apportion(goods: [Goods], discounts: [Credit], payments: [Credit]) -> List<Portion> {
  claim if succeeds { result.size == goods.size }
  claim if succeeds {
    every i, portion in result {
      portion.quantity == goods[i].quantity
        and portion.unit_price == goods[i].unit_price
        and portion.tax == goods[i].tax
    }
  }

  claim if succeeds {
    every at, discount in discounts { is_spread(discount, result.map(each => each.discounts[at])) }
  }

  claim if succeeds {
    every at, payment in payments { is_spread(payment, result.map(each => each.payments[at])) }
  }

  // Each goes in proportion to what the earlier ones left owing.
  claim if succeeds {
    every at, discount in discounts {
      is_in_proportion(
        discount,
        result.map(each => each.discounts[at]),
        owed_before_discount(result, at),
      )
    }
  }

  claim if succeeds {
    every at, payment in payments {
      is_in_proportion(
        payment,
        result.map(each => each.payments[at]),
        owed_before_payment(result, at),
      )
    }
  }

  // A purchase that adds up is accepted, unless some of its goods have too much put toward them.
  claim if adds_up(goods, discounts, payments) and all_fit(goods, discounts, payments) { succeeds }
  claim if succeeds { adds_up(goods, discounts, payments) }

  // It's only refused if no spreading fits.
  claim every rows: Spreading {
    if fits(goods, discounts, payments, rows) { succeeds }
  }

  var owed: List<Cents> = goods.map(each => each.quantity * each.unit_price)
  prove owed == prices(goods)
  discounted = spread_all(edit owed, discounts) else fail Refusal.discount_too_large
  spec net = owed
  money.deposit(edit owed, goods.map(each => each.tax))
  prove owed == less(taxed_prices(goods), discounted)
  prove if all_fit(goods, discounts, payments) { fit(payments, owed) } by {
    payments_fit(goods, discounts, payments, net, owed)
  }

  prove owed.sum() == taxed_prices(goods).sum() - total(discounts) by {
    prove taxed_prices(goods).sum() == prices(goods).sum() + goods.map(each => each.tax).sum()
  }

  paid = spread_all(edit owed, payments) else fail Refusal.overpaid
  prove if adds_up(goods, discounts, payments) {
    every left in owed { left == 0 }
  }

  made = portions_of(goods, discounted, paid) else fail Refusal.underpaid
  prove every left in owed { left == 0 }
  prove owed.sum() == 0
  proof columns_keep_proportions(goods, discounted, paid, made)
  made
}

// ## The rules of pricing

// A row of shares for each discount and then each payment, with a share for each of the goods.
pub type Spreading = List<List<Cents>>

// Whether everything is placed, and each of the goods is paid for exactly, tax included.
pub spec fn fits(
  goods: [Goods],
  discounts: [Credit],
  payments: [Credit],
  rows: [List<Cents>],
) -> Bool {
  is_placed(goods, discounts + payments, discounts.size, rows)
    and every i, due in taxed_prices(goods) { taken(rows, i) == due }
}

// Whether each credit is shared out, and none of the goods gets too much. The first
// `discount_count` credits are discounts, which can't go toward tax.
spec fn is_placed(
  goods: [Goods],
  credits: [Credit],
  discount_count: Int,
  rows: [List<Cents>],
) -> Bool {
  0 <= discount_count <= credits.size == rows.size
    and (every at, row in rows { row.size == goods.size and is_spread(credits[at], row) })
    and every i, each in goods {
      taken(rows[..discount_count], i) <= each.quantity * each.unit_price
        and taken(rows, i) <= each.quantity * each.unit_price + each.tax
    }
}

// Whether the shares add up to the credit, and only goods that it covers have any.
spec fn is_spread(credit: Credit, shares: [Cents]) -> Bool {
  shares.sum() == credit.amount and every i, share in shares { share == 0 or credit.covers.has(i) }
}

// Whether each share is less than a cent from its exact proportion of what's owed.
spec fn is_in_proportion(credit: Credit, shares: [Cents], owed: [Int]) -> Bool {
  opaque
  whole = covered_by(credit, owed)
  shares.size == owed.size and every i, share in shares {
    if credit.amount > 0 and credit.covers.has(i) {
      (share * whole - credit.amount * owed[i]).abs() < whole
    }
  }
}

spec fn owed_before_discount(portions: [Portion], at: Int) -> [Int] {
  portions.map(each => each.quantity * each.unit_price - sum_before(each.discounts, at))
}

spec fn owed_before_payment(portions: [Portion], at: Int) -> [Int] {
  portions.map(each => {
    each.quantity * each.unit_price
      - each.discounts.sum()
      + each.tax
      - sum_before(each.payments, at)
  })
}

spec fn sum_before(shares: [Cents], at: Int) -> Int { shares[..max(0, min(at, shares.size))].sum() }

// Adds up the amounts of the goods that the credit covers.
spec fn covered_by(credit: Credit, amounts: [Int]) -> Int {
  range_list(0, amounts.size).sum(i => if credit.covers.has(i) { amounts[i] } else { 0 })
}

pub spec fn prices(goods: [Goods]) -> [Int] { goods.map(each => each.quantity * each.unit_price) }

pub spec fn taxed_prices(goods: [Goods]) -> [Int] {
  goods.map(each => each.quantity * each.unit_price + each.tax)
}

pub spec fn total(credits: [Credit]) -> Int { credits.sum(credit => credit.amount) }

pub spec fn adds_up(goods: [Goods], discounts: [Credit], payments: [Credit]) -> Bool {
  total(discounts) + total(payments) == taxed_prices(goods).sum()
}

// Whether each discount and payment would fit its goods, even if every earlier one that has any of
// those goods went wholly toward them.
pub spec fn all_fit(goods: [Goods], discounts: [Credit], payments: [Credit]) -> Bool {
  fit(discounts, prices(goods)) and every at, payment in payments {
    payment.amount + competing(payments[..at], payment) + competing(discounts, payment)
      <= covered_by(payment, taxed_prices(goods))
  }
}

spec fn fit(credits: [Credit], owed: [Int]) -> Bool {
  every at, credit in credits {
    credit.amount + competing(credits[..at], credit) <= covered_by(credit, owed)
  }
}

spec fn competing(others: [Credit], credit: Credit) -> Int {
  others.sum(other => if overlap(other, credit) { other.amount } else { 0 })
}

spec fn overlap(one: Credit, other: Credit) -> Bool {
  any i in one.covers { other.covers.has(i) }
}

// If every discount and payment is for all the goods, it's enough that the totals are right.
pub proof fn totals_suffice(goods: [Goods], discounts: [Credit], payments: [Credit]) {
  require every credit in discounts + payments {
    every i in 0..goods.size { credit.covers.has(i) }
  }

  require adds_up(goods, discounts, payments), total(discounts) <= prices(goods).sum()
  claim all_fit(goods, discounts, payments)

  prove every at, credit in discounts {
    credit.amount + competing(discounts[..at], credit) <= covered_by(credit, prices(goods))
  } by {
    prove covered_by(credit, prices(goods)) == prices(goods).sum()
    prove competing(discounts[..at], credit) <= total(discounts[..at])
  }

  prove every at, credit in payments {
    credit.amount + competing(payments[..at], credit) + competing(discounts, credit)
      <= covered_by(credit, taxed_prices(goods))
  } by {
    prove covered_by(credit, taxed_prices(goods)) == taxed_prices(goods).sum()
    prove competing(payments[..at], credit) <= total(payments[..at])
  }
}

// ## Spreading

// Returns a row of shares for each credit, or none if one is more than its goods still owe.
fn spread_all(edit owed: List<Cents>, credits: [Credit]) -> List<List<Cents>>? {
  claim owed.size == (old owed).size
  claim if result is some(rows) {
    rows.size == credits.size
      and every at, row in rows { row.size == owed.size and is_spread(credits[at], row) }
  }

  claim if result is some(rows) {
    owed == less(old owed, rows) and owed.sum() == (old owed).sum() - total(credits)
  }

  claim if result is some(rows) {
    every at, row in rows {
      is_in_proportion(credits[at], row, less(old owed, rows[..at]))
    }
  }

  claim every other: Credit {
    result is none
      or covered_by(other, owed) >= covered_by(other, old owed) - competing(credits, other)
  }

  claim if fit(credits, old owed) { result is not none }

  var rows = List<List<Cents>>()
  for done, credit in credits {
    invariant rows.size == done and owed.size == (old owed).size
    invariant owed == less(old owed, rows)

    invariant every other: Credit {
      covered_by(other, owed) >= covered_by(other, old owed) - competing(credits[..done], other)
    }

    rows.push(try spread(edit owed, credit))
  }

  rows
}

fn spread(edit owed: List<Cents>, credit: Credit) -> List<Cents>? {
  claim owed.size == (old owed).size
  claim if result is some(shares) { shares.size == owed.size and is_spread(credit, shares) }
  claim (result is not none) == (credit.amount <= covered_by(credit, old owed))
  claim if result is some(shares) { is_in_proportion(credit, shares, old owed) }
  claim if result is some(shares) {
    owed.sum() == (old owed).sum() - credit.amount
      and every i, share in shares { owed[i] == (old owed)[i] - share }
  }

  claim every other: Credit {
    result is none
      or covered_by(other, owed)
        >= covered_by(other, old owed) - if overlap(credit, other) { credit.amount } else { 0 }
  }

  var covered: List<Cents> =
    List.filled_by(owed.size, i => if credit.covers.has(i) { owed[i] } else { 0 })
  if credit.amount > covered.sum() { return none }
  shares = money.draw(edit covered, credit.amount)
  for i, share in shares { owed[i] -= share }
  shares
}

// Gives each of the goods its column of both tables of shares. Returns none unless they pay for it.
fn portions_of(goods: [Goods], discounted: [List<Cents>], paid: [List<Cents>]) -> List<Portion>? {
  claim if result is some(made) { has_columns(made, goods, discounted, paid) }
  claim (result is not none)
    == every i, each in goods { is_paid_for(each, taken(discounted, i), taken(paid, i)) }

  var made = List<Portion>()
  for i, each in goods {
    made.push(
      try Portion.of(
        each.quantity,
        each.unit_price,
        each.tax,
        column(discounted, i),
        column(paid, i),
      )
    )
  }

  made
}

fn column(rows: [List<Cents>], at: Int) -> List<Cents> {
  claim is_column(result, rows, at) and result.sum() == taken(rows, at)

  rows.map(row => row[at])
}

// What's left of each amount once these rows of shares are taken off.
spec fn less(amounts: [Int], rows: [List<Cents>]) -> [Int] {
  range_list(0, amounts.size).map(i => amounts[i] - taken(rows, i))
}

spec fn taken(rows: [List<Cents>], i: Int) -> Int { rows.sum(row => row.get(i) else 0) }

spec fn is_paid_for(goods: Goods, discount: Int, paid: Int) -> Bool {
  discount <= goods.quantity * goods.unit_price
    and discount + paid == goods.quantity * goods.unit_price + goods.tax
}

spec fn has_columns(
  made: [Portion],
  goods: [Goods],
  discounted: [List<Cents>],
  paid: [List<Cents>],
) -> Bool {
  made.size == goods.size and every i, portion in made {
    portion.quantity == goods[i].quantity
      and portion.unit_price == goods[i].unit_price
      and portion.tax == goods[i].tax
      and is_column(portion.discounts, discounted, i)
      and is_column(portion.payments, paid, i)
  }
}

spec fn is_column(shares: [Cents], rows: [List<Cents>], i: Int) -> Bool {
  shares.size == rows.size and every at, row in rows { 0 <= i < row.size and shares[at] == row[i] }
}
