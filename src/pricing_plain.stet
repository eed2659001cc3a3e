// Why a plain purchase is always accepted. checkout_plain.stet says what that adds to the other
// claims.
part of pricing

// Whether every discount and payment is for all the goods, and the totals are right.
pub spec fn is_plain(goods: [Goods], discounts: [Credit], payments: [Credit]) -> Bool {
  adds_up(goods, discounts, payments)
    and total(discounts) <= prices(goods).sum()
    and every credit in discounts + payments {
      every i in 0..goods.size { credit.covers.has(i) }
    }
}

// A credit for all the goods has room for all that the earlier ones left of the total.
proof fn room_for_all(ledger: Ledger, discounts: [Credit], payments: [Credit], at: Int) {
  require identical(ledger.credits, discounts + payments), ledger.discount_count == discounts.size
  require 0 <= at < ledger.credits.size
  require every row in 0..ledger.credits.size {
    ledger.rows[row].sum() == if row < at { ledger.credits[row].amount } else { 0 }
  }

  claim if is_plain(ledger.goods, discounts, payments) {
    ledger.credits[at].amount <= ledger.room(at, ledger.credits.size).sum()
  }

  if not is_plain(ledger.goods, discounts, payments) { return }
  room_is_owing(ledger, at)
  earlier = ledger.rows[..at]
  rows_add_up(earlier, ledger.goods.size)
  prove earlier.sum(row => row.sum()) == total(ledger.credits[..at])
  due = if at < ledger.discount_count { prices(ledger.goods) } else { taxed_prices(ledger.goods) }
  prove total(ledger.credits[..at]) + ledger.credits[at].amount <= due.sum() by {
    prove total(ledger.credits) == total(discounts) + total(payments)
    if at < discounts.size { total_so_far(discounts, at) }
  }

  owing_for_all(ledger.credits[at], due, earlier)
}

proof fn total_so_far(credits: [Credit], at: Int) {
  require 0 <= at < credits.size
  claim total(credits[..at]) + credits[at].amount <= total(credits)
}

proof fn owing_for_all(credit: Credit, due: [Int], earlier: [List<Cents>]) {
  require every i in 0..due.size { credit.covers.has(i) }
  claim owing(credit, due, earlier).sum()
    == due.sum() - range_list(0, due.size).sum(i => taken(earlier, i))
}
