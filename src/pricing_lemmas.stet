// Steps in the proofs of pricing.stet.
part of pricing

proof fn one_row_changed(before: [List<Cents>], after: [List<Cents>], at: Int, count: Int) {
  require 0 <= at < before.size == after.size,
    0 <= count <= before.size,
    after == before.with_item_at(at, after[at])
  require after[at].size == before[at].size
  claim every i in 0..after[at].size {
    taken(after[..count], i) - taken(before[..count], i)
      == if at < count { after[at][i] - before[at][i] } else { 0 }
  }
}

// ## Why a credit that's stuck can't be placed by any spreading

// The group already has all that any spreading could give it of each of the goods, and is short.
proof fn stuck_is_final(ledger: Ledger, first: Int, count: Int) {
  require 0 <= first < count <= ledger.credits.size, ledger.discount_count <= count
  require ledger.is_stuck(first), ledger.rows[first].sum() < ledger.credits[first].amount
  require every at in 0..count { ledger.rows[at].sum() <= ledger.credits[at].amount }
  require every at in count..ledger.credits.size { ledger.rows[at].sum() == 0 }
  claim not can_place(ledger.goods, ledger.credits[..count], ledger.discount_count)

  prove every group: List<Int> {
    every other: Spreading {
      if ledger.is_closed(group)
          and group.has(first)
          and is_placed(ledger.goods, ledger.credits[..count], ledger.discount_count, other) {
        false
      }
    }
  } by {
    spec mine = ledger.rows[..count]
    prove every i in 0..ledger.goods.size { held(group, other, i) <= held(group, mine, i) } by {
      group_is_full(ledger, group, count, other, i)
    }

    held_adds_up(group, other, ledger.goods.size)
    held_adds_up(group, mine, ledger.goods.size)
    held_less(group, mine, other, first)
    sum_le(range_list(0, ledger.goods.size), i => held(group, other, i), i => held(group, mine, i))
  }
}

proof fn group_is_full(ledger: Ledger, group: [Int], count: Int, other: [List<Cents>], i: Int) {
  require ledger.discount_count <= count <= ledger.credits.size, 0 <= i < ledger.goods.size
  require ledger.is_closed(group)
  require every at in count..ledger.credits.size { ledger.rows[at].sum() == 0 }
  require is_placed(ledger.goods, ledger.credits[..count], ledger.discount_count, other)
  claim held(group, other, i) <= held(group, ledger.rows[..count], i)

  mine = ledger.rows[..count]
  discounts = ledger.discount_count
  if any at in discounts..count { group.has(at) and ledger.covers[at][i] } {
    // The group has the whole price, and the tax.
    prove every at, row in ledger.rows { group.has(at) or row[i] == 0 }
    nothing_after(ledger.rows, count, i)
    held_at_least(group, mine, count, i)
    held_at_most(group, other, count, i)
  } else if any at in 0..discounts { group.has(at) and ledger.covers[at][i] } {
    // Its discounts have the whole price.
    if ledger.net_prices[i] > 0 {
      prove every at, row in ledger.rows { group.has(at) or row[i] == 0 }
      nothing_after(ledger.rows, discounts, i)
    }

    held_at_least(group, mine, discounts, i)
    held_at_most(group, other, discounts, i)
  } else {
    held_at_most(group, other, 0, i)
  }
}

// What the rows in `group` have of the goods at `i`.
spec fn held(group: [Int], rows: [List<Cents>], i: Int) -> Int {
  range_list(0, rows.size).sum(at => if group.has(at) { rows[at].get(i) else 0 } else { 0 })
}

spec fn held_in_all(group: [Int], rows: [List<Cents>]) -> Int {
  range_list(0, rows.size).sum(at => if group.has(at) { rows[at].sum() } else { 0 })
}

proof fn held_at_most(group: [Int], rows: [List<Cents>], count: Int, i: Int) {
  require 0 <= count <= rows.size
  require every at in count..rows.size { not group.has(at) or (rows[at].get(i) else 0) == 0 }
  claim held(group, rows, i) <= taken(rows[..count], i)
}

proof fn held_at_least(group: [Int], rows: [List<Cents>], count: Int, i: Int) {
  require 0 <= count <= rows.size
  require every at in 0..count { group.has(at) or (rows[at].get(i) else 0) == 0 }
  claim held(group, rows, i) >= taken(rows[..count], i)
}

proof fn nothing_after(rows: [List<Cents>], count: Int, i: Int) {
  require 0 <= count <= rows.size, every at in count..rows.size { (rows[at].get(i) else 0) == 0 }
  claim taken(rows, i) == taken(rows[..count], i)
}

proof fn held_less(group: [Int], less: [List<Cents>], more: [List<Cents>], first: Int) {
  require 0 <= first < less.size == more.size, group.has(first)
  require less[first].sum() < more[first].sum(),
    every at, row in less { row.sum() <= more[at].sum() }
  claim held_in_all(group, less) < held_in_all(group, more)

  last = less.size - 1
  if first < last { held_less(group, less[..last], more[..last], first) }
}

proof fn held_adds_up(group: [Int], rows: [List<Cents>], size: Int) {
  require size >= 0, every row in rows { row.size == size }
  claim held_in_all(group, rows) == range_list(0, size).sum(i => held(group, rows, i))

  sum_by_rows_or_columns(
    range_list(0, rows.size),
    range_list(0, size),
    (at, i) => if group.has(at) and 0 <= at < rows.size { rows[at].get(i) else 0 } else { 0 },
    at => if group.has(at) and 0 <= at < rows.size { rows[at].sum() } else { 0 },
    i => held(group, rows, i),
  )
}

// ## Totals and proportions

proof fn rows_add_up(rows: [List<Cents>], size: Int) {
  require size >= 0, every row in rows { row.size == size }
  claim rows.sum(row => row.sum()) == range_list(0, size).sum(i => taken(rows, i))

  sum_by_rows_or_columns(
    rows,
    range_list(0, size),
    (row, i) => row.get(i) else 0,
    row => row.sum(),
    i => taken(rows, i),
  )
}

// Once everything is placed, the goods are each paid for just if the totals are right.
proof fn totals_decide(
  goods: [Goods],
  discounts: [Credit],
  payments: [Credit],
  rows: [List<Cents>],
) {
  require is_placed(goods, discounts + payments, discounts.size, rows)
  claim fits(goods, discounts, payments, rows) == adds_up(goods, discounts, payments)

  rows_add_up(rows, goods.size)
  prove rows.sum(row => row.sum())
    == total(discounts + payments)
    == total(discounts) + total(payments)
  given = range_list(0, goods.size).map(i => taken(rows, i))
  equal_if_sums_are(given, taxed_prices(goods))
}

proof fn equal_if_sums_are(less: [Int], more: [Int]) {
  require less.size == more.size, every i, each in less { each <= more[i] }
  claim less.sum() <= more.sum() and (less.sum() == more.sum()) == (less == more)

  if less.size > 0 { equal_if_sums_are(less[1..], more[1..]) }
}

// If the discounts can be placed along with the payments, they can be placed without them.
proof fn discounts_alone(goods: [Goods], discounts: [Credit], payments: [Credit]) {
  claim if can_place(goods, discounts + payments, discounts.size) {
    can_place(goods, discounts, discounts.size)
  }

  prove every rows: Spreading {
    if is_placed(goods, discounts + payments, discounts.size, rows) {
      can_place(goods, discounts, discounts.size)
    }
  } by {
    prove is_placed(goods, discounts, discounts.size, rows[..discounts.size])
  }
}

proof fn placed_so_far(ledger: Ledger, count: Int) {
  require ledger.discount_count <= count <= ledger.credits.size
  require every at in 0..count { ledger.rows[at].sum() == ledger.credits[at].amount }
  claim is_placed(
    ledger.goods,
    ledger.credits[..count],
    ledger.discount_count,
    ledger.rows[..count],
  )
  claim can_place(ledger.goods, ledger.credits[..count], ledger.discount_count)
}

// Until a credit is placed, its room in what's owed is what the earlier ones left owing.
proof fn room_is_owing(ledger: Ledger, at: Int) {
  require 0 <= at < ledger.credits.size
  require every later in at..ledger.credits.size { ledger.rows[later].sum() == 0 }
  claim ledger.room(at, ledger.credits.size) == owing(
    ledger.credits[at],
    if at < ledger.discount_count { prices(ledger.goods) } else { taxed_prices(ledger.goods) },
    ledger.rows[..at],
  )

  count = ledger.credits.size
  prove every i in 0..ledger.goods.size {
    taken(ledger.rows, i) == taken(ledger.rows[..at], i) + ledger.rows[count][i]
      and if at < ledger.discount_count {
        taken(ledger.rows[..ledger.discount_count], i) == taken(ledger.rows[..at], i)
      }
  }
}
