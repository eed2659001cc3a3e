// Works out which of a purchase's goods each discount and payment was for.
part pricing_ledger, pricing_lemmas, pricing_plain

import ./money { Cents }
import ./portions { Portion, Units }

pub data Goods { quantity: Units, unit_price: Cents, tax: Cents }
  where quantity > 0, quantity * unit_price + tax <= money.max_cents

// A discount or a payment. `covers` has the positions of the goods that it may go toward.
pub data Credit { amount: Cents, covers: Set<Int> }

pub type Refusal = discount_too_large | overpaid | underpaid

// Returns a portion for each of the goods. The discounts are applied in order, and then the
// payments, each in proportion to what's still owed for the goods that it covers. If that's too
// little, earlier shares move aside.
pub fn apportion(goods: [Goods], discounts: [Credit], payments: [Credit]) -> List<Portion> {
  claim if succeeds { result.size == goods.size }
  claim if succeeds {
    every i, portion in result {
      portion.quantity == goods[i].quantity
        and portion.unit_price == goods[i].unit_price
        and portion.tax == goods[i].tax
    }
  }

  claim if succeeds {
    every at, discount in discounts { is_spread(discount, result.map(each => each.discounts[at])) }
  }

  claim if succeeds {
    every at, payment in payments { is_spread(payment, result.map(each => each.payments[at])) }
  }

  // Shares only leave their proportion if they have to.
  claim every rows: Spreading {
    if fits(goods, discounts, payments, rows)
        and is_in_proportion(goods, discounts + payments, discounts.size, rows) {
      succeeds and has_columns(result, goods, rows[..discounts.size], rows[discounts.size..])
    }
  }

  // It's only refused if no spreading fits, and then for the first reason that applies.
  claim every rows: Spreading {
    if fits(goods, discounts, payments, rows) { succeeds }
  }

  claim (fails Refusal.discount_too_large) == not can_place(goods, discounts, discounts.size)
  claim (fails Refusal.discount_too_large or fails Refusal.overpaid)
    == not can_place(goods, discounts + payments, discounts.size)

  claim if is_plain(goods, discounts, payments) { succeeds }
  claim if succeeds { adds_up(goods, discounts, payments) }

  var ledger = Ledger(goods, discounts, payments)
  count = discounts.size + payments.size
  proof discounts_alone(goods, discounts, payments)
  for at in 0..count {
    invariant ledger.goods == goods
      and identical(ledger.credits, discounts + payments)
      and ledger.discount_count == discounts.size
    invariant every row in 0..count {
      ledger.rows[row].sum() == if row < at { ledger.credits[row].amount } else { 0 }
    }

    invariant every rows: Spreading {
      if is_in_proportion(goods, discounts + payments, discounts.size, rows) {
        ledger.rows[..at] == rows[..at]
      }
    }

    proof room_is_owing(ledger, at)
    proof room_for_all(ledger, discounts, payments, at)
    if not ledger.place(at) {
      proof stuck_is_final(ledger, at, if at < discounts.size { discounts.size } else { count })
      prove identical(ledger.credits[..discounts.size], discounts)
        and identical(ledger.credits[..count], discounts + payments)
      prove if at >= discounts.size { can_place(goods, discounts, discounts.size) } by {
        placed_so_far(ledger, discounts.size)
      }

      fail if at < discounts.size { Refusal.discount_too_large } else { Refusal.overpaid }
    }
  }

  proof placed_so_far(ledger, count)
  prove identical(ledger.credits[..count], discounts + payments)
  proof totals_decide(goods, discounts, payments, ledger.rows[..count])
  prove every rows: Spreading {
    if fits(goods, discounts, payments, rows) { adds_up(goods, discounts, payments) }
  } by {
    totals_decide(goods, discounts, payments, rows)
  }

  prove every i in 0..goods.size {
    taken(ledger.rows[..count], i)
      == taken(ledger.rows[..discounts.size], i) + taken(ledger.rows[discounts.size..count], i)
  }

  portions_of(goods, ledger.rows[..discounts.size], ledger.rows[discounts.size..count])
    else fail Refusal.underpaid
}

// ## The rules of pricing

// A row of shares for each discount and then each payment, with a share for each of the goods.
pub type Spreading = List<List<Cents>>

// Whether everything is placed, and each of the goods is paid for exactly, tax included.
pub spec fn fits(
  goods: [Goods],
  discounts: [Credit],
  payments: [Credit],
  rows: [List<Cents>],
) -> Bool {
  is_placed(goods, discounts + payments, discounts.size, rows)
    and every i, due in taxed_prices(goods) { taken(rows, i) == due }
}

// Whether each credit is shared out, and none of the goods gets too much. The first
// `discount_count` credits are discounts, which can't go toward tax.
spec fn is_placed(
  goods: [Goods],
  credits: [Credit],
  discount_count: Int,
  rows: [List<Cents>],
) -> Bool {
  0 <= discount_count <= credits.size == rows.size
    and (every at, row in rows { row.size == goods.size and is_spread(credits[at], row) })
    and every i, each in goods {
      taken(rows[..discount_count], i) <= each.quantity * each.unit_price
        and taken(rows, i) <= each.quantity * each.unit_price + each.tax
    }
}

spec fn can_place(goods: [Goods], credits: [Credit], discount_count: Int) -> Bool {
  any rows: Spreading { is_placed(goods, credits, discount_count, rows) }
}

// Whether the shares add up to the credit, and only goods that it covers have any.
spec fn is_spread(credit: Credit, shares: [Cents]) -> Bool {
  shares.sum() == credit.amount and every i, share in shares { share == 0 or credit.covers.has(i) }
}

// Whether each credit is divided by what the earlier ones left owing for its goods.
spec fn is_in_proportion(
  goods: [Goods],
  credits: [Credit],
  discount_count: Int,
  rows: [List<Cents>],
) -> Bool {
  credits.size == rows.size and every at, credit in credits {
    due = if at < discount_count { prices(goods) } else { taxed_prices(goods) }
    any owed: List<Cents> {
      owed == owing(credit, due, rows[..at]) and money.is_division(rows[at], credit.amount, owed)
    }
  }
}

spec fn owing(credit: Credit, due: [Int], earlier: [List<Cents>]) -> [Int] {
  range_list(0, due.size)
    .map(i => if credit.covers.has(i) { due[i] - taken(earlier, i) } else { 0 })
}

pub spec fn prices(goods: [Goods]) -> [Int] { goods.map(each => each.quantity * each.unit_price) }

pub spec fn taxed_prices(goods: [Goods]) -> [Int] {
  goods.map(each => each.quantity * each.unit_price + each.tax)
}

pub spec fn total(credits: [Credit]) -> Int { credits.sum(credit => credit.amount) }

pub spec fn adds_up(goods: [Goods], discounts: [Credit], payments: [Credit]) -> Bool {
  total(discounts) + total(payments) == taxed_prices(goods).sum()
}

// ## Portions

// Gives each of the goods its column of both tables of shares. Returns none unless they pay for it.
fn portions_of(goods: [Goods], discounted: [List<Cents>], paid: [List<Cents>]) -> List<Portion>? {
  claim if result is some(made) { has_columns(made, goods, discounted, paid) }
  claim (result is not none)
    == every i, each in goods { is_paid_for(each, taken(discounted, i), taken(paid, i)) }

  var made = List<Portion>()
  for i, each in goods {
    made.push(
      try Portion.of(
        each.quantity,
        each.unit_price,
        each.tax,
        column(discounted, i),
        column(paid, i),
      )
    )
  }

  made
}

fn column(rows: [List<Cents>], at: Int) -> List<Cents> {
  claim is_column(result, rows, at) and result.sum() == taken(rows, at)

  rows.map(row => row[at])
}

pub spec fn taken(rows: [List<Cents>], i: Int) -> Int { rows.sum(row => row.get(i) else 0) }

spec fn is_paid_for(goods: Goods, discount: Int, paid: Int) -> Bool {
  discount <= goods.quantity * goods.unit_price
    and discount + paid == goods.quantity * goods.unit_price + goods.tax
}

spec fn has_columns(
  made: [Portion],
  goods: [Goods],
  discounted: [List<Cents>],
  paid: [List<Cents>],
) -> Bool {
  made.size == goods.size and every i, portion in made {
    portion.quantity == goods[i].quantity
      and portion.unit_price == goods[i].unit_price
      and portion.tax == goods[i].tax
      and is_column(portion.discounts, discounted, i)
      and is_column(portion.payments, paid, i)
  }
}

spec fn is_column(shares: [Cents], rows: [List<Cents>], i: Int) -> Bool {
  shares.size == rows.size and every at, row in rows { 0 <= i < row.size and shares[at] == row[i] }
}
