// Steps in the proofs of pricing.stet.
part of pricing

// Adding the tax leaves each payment as much more room as the tax on its goods.
proof fn payments_fit(
  goods: [Goods],
  discounts: [Credit],
  payments: [Credit],
  net: [Int],
  due: [Int],
) {
  require all_fit(goods, discounts, payments), net.size == due.size == goods.size
  require every i, each in goods { due[i] == net[i] + each.tax }
  require every payment in payments {
    covered_by(payment, net) >= covered_by(payment, prices(goods)) - competing(discounts, payment)
  }

  claim fit(payments, due)

  prove every payment in payments {
    covered_by(payment, due) - covered_by(payment, net)
      == covered_by(payment, taxed_prices(goods)) - covered_by(payment, prices(goods))
  } by {
    same_difference(payment, due, net, taxed_prices(goods), prices(goods), goods.size)
  }
}

proof fn same_difference(credit: Credit, a: [Int], b: [Int], c: [Int], d: [Int], n: Int) {
  require a.size == b.size == c.size == d.size == n
  require every i in 0..n { a[i] - b[i] == c[i] - d[i] }
  claim covered_by(credit, a) - covered_by(credit, b)
    == covered_by(credit, c) - covered_by(credit, d)
}

// What the portions say was owed is what was owed as each row of shares was worked out.
proof fn columns_keep_proportions(
  goods: [Goods],
  discounted: [List<Cents>],
  paid: [List<Cents>],
  made: [Portion],
) {
  require has_columns(made, goods, discounted, paid)
  require every row in discounted { row.size == goods.size }
  require every row in paid { row.size == goods.size }
  claim every at, row in discounted {
    made.map(each => each.discounts[at]) == row
      and owed_before_discount(made, at) == less(prices(goods), discounted[..at])
  } by {
    prove every i, portion in made {
      sum_before(portion.discounts, at) == taken(discounted[..at], i)
    }
  }

  claim every at, row in paid {
    made.map(each => each.payments[at]) == row
      and owed_before_payment(made, at) == less(less(taxed_prices(goods), discounted), paid[..at])
  } by {
    prove every i, portion in made {
      sum_before(portion.payments, at) == taken(paid[..at], i)
        and portion.discounts.sum() == taken(discounted, i)
    }
  }
}
