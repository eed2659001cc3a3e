// An order as the shop sends it, and the checks that it has to pass.
part checkout_plain

import error
import json { Json }
import ./addresses { Address }
import ./items { Item, Quantity }
import ./money { Cents }
import ./names { Name }
import ./portions { Portion }
import ./pricing { Credit, Goods, Spreading }

// A shop's number has no dot, so it can't clash with that of an order that's split off.
const number_characters = ascii_set_where(c => c is 'a'..='z' | 'A'..='Z' | '0'..='9' | '-' | '_')

type Number = Text
  where 1 <= it.size <= 64 and it.bytes.all(byte => number_characters.has(byte)),
    "must be 1 to 64 letters, digits, hyphens or underscores"

type Currency = Text where it.size == 3 and names.is_capitals(it), "must be three capital letters"

pub const max_items = 200

// The keys of some of the purchase's items.
type Keys = List<Name> where 1 <= it.size <= max_items

pub data NewItem is Json {
  key: Name,
  sku: Name,
  quantity: Quantity,
  unit_price: Cents,
  tax: Cents = 0,
  gift_for: Keys?,
}

pub data NewBundle is Json { name: Name, quantity: Quantity = 1, items: Keys }
pub data NewDiscount is Json { code: Name, amount: Cents, items: Keys? }
pub data NewPayment is Json { reference: Name, amount: Cents, items: Keys? }

type NewItems = List<NewItem> where 1 <= it.size <= max_items
type NewBundles = List<NewBundle> where it.size <= max_items
type NewDiscounts = List<NewDiscount> where it.size <= 50
type NewPayments = List<NewPayment> where it.size <= 50

pub data NewPurchase is Json {
  number: Number,
  customer: Name,
  currency: Currency,
  address: Address,
  items: NewItems,
  bundles: NewBundles = [],
  discounts: NewDiscounts = [],
  payments: NewPayments = [],
}

// Returns the items, with their bundles and gifts, or fails with 400 if those make no sense.
pub fn NewPurchase.checked_items(self) -> List<Item> {
  var made = List.filled_by(@items.size, position => {
    NewItem { key, sku, quantity, unit_price, tax, gift_for } = @items[position]
    Item {
      key,
      position,
      sku,
      quantity,
      unit_price,
      tax,
      bundle: none,
      per_bundle: 1,
      gift_for: gift_for else [],
    }
  })

  error.check(are_distinct(made.map(item => item.key)), "two items have one key", code: "duplicate")
  error.check(
    are_distinct(@bundles.map(bundle => bundle.name)),
    "two bundles have one name",
    code: "duplicate",
  )

  for bundle in @bundles {
    for at in @positions(bundle.items) { add_to_bundle(edit made[at], bundle) }
  }

  for gift in made {
    if not gift.is_gift() { continue }
    error.check(gift.unit_price == 0, "a gift has to be free", code: "bad_gift")
    for at in @positions(gift.gift_for) {
      error.check(not made[at].is_gift(), "a gift can't earn a gift", code: "bad_gift")
    }
  }

  made
}

fn are_distinct(texts: [Text]) -> Bool { Set.of(texts).size == texts.size }

fn add_to_bundle(edit item: Item, bundle: NewBundle) {
  error.check(not item.is_gift(), "a gift can't be in a bundle", code: "bad_gift")
  error.check(item.bundle is none, "an item is in two bundles", code: "bad_bundle")
  error.check(
    item.quantity % bundle.quantity == 0,
    "an item's quantity has to be a multiple of its bundle's",
    code: "bad_bundle",
  )
  item.bundle = bundle.name
  item.per_bundle = item.quantity / bundle.quantity
}

fn NewPurchase.positions(self, keys: [Text]) -> Set<Int> {
  claim succeeds == every key in keys {
    any item in @items { item.key == key }
  }

  claim if succeeds {
    every i, item in @items {
      if result.has(i) { keys.has(item.key) }
    }
  }

  claim if succeeds and has_distinct_keys(@items) {
    every i, item in @items {
      if keys.has(item.key) { result.has(i) }
    }
  }

  var found = Set<Int>()
  for key in keys {
    found.add(
      @items.find_where(item => item.key == key)
        else fail error.bad_request("a key isn't that of any item", code: "unknown_item")
    )
  }

  found
}

// The discounts and payments are in the order of each portion's shares.
pub data Priced {
  portions: List<Portion>,
  discounts: List<NewDiscount>,
  payments: List<NewPayment>,
}

// Returns the money for each item, or fails with 400 unless it all adds up.
pub fn NewPurchase.priced(self) -> Priced {
  claim if succeeds {
    is_permutation(result.discounts, @discounts) and is_permutation(result.payments, @payments)
  }

  claim if succeeds {
    result.portions.size == @items.size and every i, portion in result.portions {
      portion.quantity == @items[i].quantity
        and portion.unit_price == @items[i].unit_price
        and portion.tax == @items[i].tax
    }
  }

  // Each is shared out in full, and only among the items whose keys it names.
  claim if succeeds {
    every at, discount in result.discounts {
      is_for_named(
        @items,
        discount.items,
        discount.amount,
        result.portions.map(each => each.discounts[at]),
      )
    }
  }

  claim if succeeds {
    every at, payment in result.payments {
      is_for_named(
        @items,
        payment.items,
        payment.amount,
        result.portions.map(each => each.payments[at]),
      )
    }
  }

  // It's only refused over its money if no spreading fits.
  claim every rows: Spreading {
    if is_well_formed(self) and fits(@items, @ordered_discounts(), @ordered_payments(), rows) {
      succeeds
    }
  }

  // If no discount or payment names items, it's enough that the totals are right.
  claim if is_plainly_paid(self) { succeeds }

  total = @items.sum(item => i128(item.quantity) * item.unit_price + item.tax)
  error.check(total <= money.max_cents, "the total is too large", code: "total_too_large")
  goods = @items.map(item => {
    Goods { quantity: item.quantity, unit_price: item.unit_price, tax: item.tax }
  })

  discounts = @ordered_discounts()
  payments = @ordered_payments()
  off = @credits(discounts.map(each => (each.amount, each.items)))
  paid = @credits(payments.map(each => (each.amount, each.items)))
  proof plainly_paid_is_plain(self, discounts, payments, goods, off, paid)
  prove every rows: Spreading {
    if has_distinct_keys(@items) and fits(@items, discounts, payments, rows) {
      pricing.fits(goods, off, paid, rows)
    }
  }

  portions = pricing.apportion(goods, off, paid) catch pricing.Refusal(refusal) {
    fail refused(refusal)
  }

  Priced { portions, discounts, payments }
}

// Those for the fewest items go first, so that one for everything doesn't use up their goods.
fn NewPurchase.ordered_discounts(self) -> List<NewDiscount> {
  @discounts.sorted_by(discount => @named_count(discount.items))
}

fn NewPurchase.ordered_payments(self) -> List<NewPayment> {
  @payments.sorted_by(payment => @named_count(payment.items))
}

// Whether the total is within the limit, and each key that's named is that of just one item.
spec fn is_well_formed(new: NewPurchase) -> Bool {
  new.items.sum(item => item.quantity * item.unit_price + item.tax) <= 1_000_000_000_000
    and has_distinct_keys(new.items)
    and (every each in new.discounts { are_known(new.items, each.items) })
    and (every each in new.payments { are_known(new.items, each.items) })
}

spec fn are_known(items: [NewItem], keys: Keys?) -> Bool {
  if keys is some(named) {
    every key in named {
      any item in items { item.key == key }
    }
  } else {
    true
  }
}

// Whether each discount and payment is shared out in full among the items that it names, no item's
// discounts exceed its price, and each item is paid for exactly.
spec fn fits(
  items: [NewItem],
  discounts: [NewDiscount],
  payments: [NewPayment],
  rows: [List<Cents>],
) -> Bool {
  rows.size == discounts.size + payments.size
    and (every at, each in discounts { is_for_named(items, each.items, each.amount, rows[at]) })
    and (every at, each in payments {
      is_for_named(items, each.items, each.amount, rows[discounts.size + at])
    })
    and every i, item in items {
      pricing.taken(rows[..discounts.size], i) <= item.quantity * item.unit_price
        and pricing.taken(rows, i) == item.quantity * item.unit_price + item.tax
    }
}

spec fn is_for_named(items: [NewItem], keys: Keys?, amount: Int, shares: [Cents]) -> Bool {
  shares.size == items.size
    and shares.sum() == amount
    and every i, item in items { shares[i] == 0 or is_named(item, keys) }
}

spec fn is_named(item: NewItem, keys: Keys?) -> Bool {
  if keys is some(named) { named.has(item.key) } else { true }
}

spec fn has_distinct_keys(items: [NewItem]) -> Bool {
  every i, item in items {
    every j in 0..i { items[j].key != item.key }
  }
}

// `named` has the amount of each discount or payment, and the keys that it names.
fn NewPurchase.credits(self, named: [(Cents, Keys?)]) -> List<Credit> {
  claim if (every each in named { are_known(@items, each.1) }) { succeeds }
  claim if succeeds {
    result.size == named.size and every at, credit in result {
      credit.amount == named[at].0 and is_cover(@items, named[at].1, credit.covers)
    }
  }

  var made = List<Credit>()
  for (amount, keys) in named { made.push(Credit { amount, covers: @covered(keys) }) }
  made
}

// Whether `covers` has the positions of the items that `keys` names.
spec fn is_cover(items: [NewItem], keys: Keys?, covers: Set<Int>) -> Bool {
  every i, item in items {
    if covers.has(i) {
      is_named(item, keys)
    } else {
      not (is_named(item, keys) and (keys is none or has_distinct_keys(items)))
    }
  }
}

fn NewPurchase.named_count(self, keys: Keys?) -> Int { Set.of(keys else return @items.size).size }

// A discount or a payment that names no items is for all of them.
fn NewPurchase.covered(self, keys: Keys?) -> Set<Int> {
  claim if succeeds { is_cover(@items, keys, result) }
  claim if are_known(@items, keys) { succeeds }

  @positions(keys else return Set.of(List.filled_by(@items.size, at => at)))
}

fn refused(refusal: pricing.Refusal) -> error.Error {
  reason: error.Sentence = match refusal {
    :discount_too_large => "a discount is more than its goods cost"
    :overpaid => "a payment is more than is owed for its goods"
    :underpaid => "the payments are less than the total"
  }

  error.bad_request(reason, code: "{refusal}")
}
