// Supports the claim in `priced` that a plainly paid purchase is always accepted.
//
// It doesn't follow from the claim that a purchase is accepted whenever a spreading fits. That one
// doesn't say that any spreading ever does, so a slip that made `fits` too strict would leave it
// true. This one goes by the totals alone.
part of checkout

// Whether every discount and payment is for the whole purchase, and the totals are right.
spec fn is_plainly_paid(new: NewPurchase) -> Bool {
  discount = new.discounts.sum(each => each.amount)
  total = new.items.sum(item => item.quantity * item.unit_price + item.tax)
  (every each in new.discounts { each.items is none })
    and (every each in new.payments { each.items is none })
    and total <= 1_000_000_000_000
    and discount <= new.items.sum(item => item.quantity * item.unit_price)
    and new.payments.sum(each => each.amount) == total - discount
}

// The other arguments are what `priced` makes of `new`.
proof fn plainly_paid_is_plain(
  new: NewPurchase,
  discounts: [NewDiscount],
  payments: [NewPayment],
  goods: [Goods],
  off: [Credit],
  paid: [Credit],
) {
  require is_permutation(discounts, new.discounts), is_permutation(payments, new.payments)
  require goods.size == new.items.size and every i, item in new.items {
    goods[i].quantity == item.quantity
      and goods[i].unit_price == item.unit_price
      and goods[i].tax == item.tax
  }

  require off.size == discounts.size and every at, credit in off {
    credit.amount == discounts[at].amount
      and is_cover(new.items, discounts[at].items, credit.covers)
  }

  require paid.size == payments.size and every at, credit in paid {
    credit.amount == payments[at].amount and is_cover(new.items, payments[at].items, credit.covers)
  }

  claim if is_plainly_paid(new) { pricing.is_plain(goods, off, paid) }

  if not is_plainly_paid(new) { return }
  prove pricing.total(off)
    == discounts.sum(each => each.amount)
    == new.discounts.sum(each => each.amount)
  prove pricing.total(paid)
    == payments.sum(each => each.amount)
    == new.payments.sum(each => each.amount)
}
