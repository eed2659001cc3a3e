// An order as the shop sends it, and the checks that it has to pass.
import error
import json { Json }
import ./addresses { Address }
import ./items { Item, Quantity }
import ./money { Cents }
import ./names { Name }
import ./portions { Portion }
import ./pricing { Credit, Goods }

// A shop's number has no dot, so it can't clash with that of an order that's split off.
const number_characters = ascii_set_where(c => c is 'a'..='z' | 'A'..='Z' | '0'..='9' | '-' | '_')

type Number = Text
  where 1 <= it.size <= 64 and it.bytes.all(byte => number_characters.has(byte)),
    "must be 1 to 64 letters, digits, hyphens or underscores"

type Currency = Text where it.size == 3 and names.is_capitals(it), "must be three capital letters"

pub const max_items = 200

// The keys of some of the purchase's items.
type Keys = List<Name> where 1 <= it.size <= max_items

pub data NewItem is Json {
  key: Name,
  sku: Name,
  quantity: Quantity,
  unit_price: Cents,
  tax: Cents = 0,
  gift_for: Keys?,
}

pub data NewBundle is Json { name: Name, quantity: Quantity = 1, items: Keys }
pub data NewDiscount is Json { code: Name, amount: Cents, items: Keys? }
pub data NewPayment is Json { reference: Name, amount: Cents, items: Keys? }

type NewItems = List<NewItem> where 1 <= it.size <= max_items
type NewBundles = List<NewBundle> where it.size <= max_items
type NewDiscounts = List<NewDiscount> where it.size <= 50
type NewPayments = List<NewPayment> where it.size <= 50

pub data NewPurchase is Json {
  number: Number,
  customer: Name,
  currency: Currency,
  address: Address,
  items: NewItems,
  bundles: NewBundles = [],
  discounts: NewDiscounts = [],
  payments: NewPayments = [],
}

// Returns the items, with their bundles and gifts, or fails with 400 if those make no sense.
pub fn NewPurchase.checked_items(self) -> List<Item> {
  var made = List.filled_by(@items.size, position => {
    NewItem { key, sku, quantity, unit_price, tax, gift_for } = @items[position]
    Item {
      key,
      position,
      sku,
      quantity,
      unit_price,
      tax,
      bundle: none,
      per_bundle: 1,
      gift_for: gift_for else [],
    }
  })

  error.check(are_distinct(made.map(item => item.key)), "two items have one key", code: "duplicate")
  error.check(
    are_distinct(@bundles.map(bundle => bundle.name)),
    "two bundles have one name",
    code: "duplicate",
  )

  for bundle in @bundles {
    for at in @positions(bundle.items) { add_to_bundle(edit made[at], bundle) }
  }

  for gift in made {
    if not gift.is_gift() { continue }
    error.check(gift.unit_price == 0, "a gift has to be free", code: "bad_gift")
    for at in @positions(gift.gift_for) {
      error.check(not made[at].is_gift(), "a gift can't earn a gift", code: "bad_gift")
    }
  }

  made
}

fn are_distinct(texts: [Text]) -> Bool { Set.of(texts).size == texts.size }

fn add_to_bundle(edit item: Item, bundle: NewBundle) {
  error.check(not item.is_gift(), "a gift can't be in a bundle", code: "bad_gift")
  error.check(item.bundle is none, "an item is in two bundles", code: "bad_bundle")
  error.check(
    item.quantity % bundle.quantity == 0,
    "an item's quantity has to be a multiple of its bundle's",
    code: "bad_bundle",
  )
  item.bundle = bundle.name
  item.per_bundle = item.quantity / bundle.quantity
}

fn NewPurchase.positions(self, keys: [Text]) -> Set<Int> {
  var found = Set<Int>()
  for key in keys {
    found.add(
      @items.find_where(item => item.key == key)
        else fail error.bad_request("a key isn't that of any item", code: "unknown_item")
    )
  }

  found
}

// The discounts and payments are in the order of each portion's shares.
pub data Priced {
  portions: List<Portion>,
  discounts: List<NewDiscount>,
  payments: List<NewPayment>,
}

// Returns the money for each item, or fails with 400 unless it all adds up.
pub fn NewPurchase.priced(self) -> Priced {
  total = @items.sum(item => i128(item.quantity) * item.unit_price + item.tax)
  error.check(total <= money.max_cents, "the total is too large", code: "total_too_large")
  goods = @items.map(item => {
    Goods { quantity: item.quantity, unit_price: item.unit_price, tax: item.tax }
  })

  // Those for the fewest items go first, so that one for everything can't use up their goods.
  discounts = @discounts.sorted_by(discount => @covered(discount.items).size)
  payments = @payments.sorted_by(payment => @covered(payment.items).size)
  portions = pricing.apportion(
    goods,
    discounts.map(each => Credit { amount: each.amount, covers: @covered(each.items) }),
    payments.map(each => Credit { amount: each.amount, covers: @covered(each.items) }),
  ) catch pricing.Refusal(refusal) {
    fail refused(refusal)
  }

  Priced { portions, discounts, payments }
}

// A discount or a payment that names no items is for all of them.
fn NewPurchase.covered(self, keys: Keys?) -> Set<Int> {
  @positions(keys else return Set.of(List.filled_by(@items.size, at => at)))
}

fn refused(refusal: pricing.Refusal) -> error.Error {
  reason: error.Sentence = match refusal {
    :discount_too_large => "a discount is more than its goods cost"
    :overpaid => "a payment is more than is owed for its goods"
    :underpaid => "the payments are less than the total"
  }

  error.bad_request(reason, code: "{refusal}")
}
