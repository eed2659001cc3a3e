// Some units of one purchased item, with the money that belongs to them.
import sql { Row }
import ./money { Cents }

pub const max_units = 1_000_000
pub type Units = Int where 0 <= it <= max_units

// `discounts` and `payments` have a share of each of the purchase's, in the purchase's order.
pub type Portion {
  pub readonly quantity: Units,
  pub readonly unit_price: Cents,
  pub readonly tax: Cents,
  pub readonly discounts: List<Cents>,
  pub readonly payments: List<Cents>,
}
  // Goods never cost less than nothing, and they're paid for exactly.
  claim @discounts.sum() <= @quantity * @unit_price
  claim @payments.sum() == @quantity * @unit_price - @discounts.sum() + @tax
  // No money is left without goods.
  claim @quantity > 0 or @tax == 0

// Returns none unless there are some units, and the money adds up.
pub fn Portion.of(
  quantity: Units,
  unit_price: Cents,
  tax: Cents,
  take discounts: List<Cents>,
  take payments: List<Cents>,
) -> Portion? {
  claim if result is some(made) {
    made.quantity == quantity
      and made.unit_price == unit_price
      and made.tax == tax
      and made.discounts == old discounts
      and made.payments == old payments
  }

  net = quantity * unit_price - discounts.sum()
  if quantity == 0 or net < 0 or payments.sum() != net + tax { return none }
  Portion { quantity, unit_price, tax, discounts, payments }
}

// A portion as it's read from a line or from cancelled units. Their `quantity` and `tax` are
// selected under other names, since an item has such columns too.
pub data StoredPortion is Row {
  units: Units,
  units_tax: Cents,
  discounts: List<Cents>,
  payments: List<Cents>,
}

pub fn StoredPortion.at_price(self, unit_price: Cents) -> Portion {
  Portion.of(@units, unit_price, @units_tax, @discounts, @payments)
    else panic("a portion's money added up when it was saved")
}

// Whether `first` and `second` have exactly the units, tax, discounts and payments of `whole`.
pub spec fn add_up(first: Portion, second: Portion, whole: Portion) -> Bool {
  first.quantity + second.quantity == whole.quantity
    and first.unit_price == second.unit_price == whole.unit_price
    and first.tax + second.tax == whole.tax
    and each_adds_up(first.discounts, second.discounts, whole.discounts)
    and each_adds_up(first.payments, second.payments, whole.payments)
}

spec fn each_adds_up(first: [Cents], second: [Cents], whole: [Cents]) -> Bool {
  first.size == second.size == whole.size
    and every i in 0..whole.size { first[i] + second[i] == whole[i] }
}

// Returns the portion for `units` of the units, and then the one for the rest.
pub fn Portion.divide(self, units: Units) -> (Portion, Portion) {
  require 0 < units <= @quantity
  claim result.0.quantity == units and add_up(result.0, result.1, self)

  // Neither side's tax or total discount is more than half a cent from its exact proportion.
  claim 2 * (result.0.tax * @quantity - @tax * units).abs() <= @quantity
  claim 2 * (result.0.discounts.sum() * @quantity - @discounts.sum() * units).abs() <= @quantity

  // The discounts are rounded as one amount. Rounded one by one, they could exceed the price.
  tax = money.pro_rata(@tax, units, @quantity)
  discount = money.pro_rata(@discounts.sum(), units, @quantity)
  proof share_is_within_price(@discounts.sum(), discount, units, @quantity, @unit_price)

  var discounts_left = copy @discounts, payments_left = copy @payments
  discounts = money.draw(edit discounts_left, discount)
  payments = money.draw(edit payments_left, units * @unit_price - discount + tax)
  (
    Portion { quantity: units, unit_price: @unit_price, tax, discounts, payments },
    Portion {
      quantity: @quantity - units,
      unit_price: @unit_price,
      tax: @tax - tax,
      discounts: discounts_left,
      payments: payments_left,
    },
  )
}

// If a discount is within the price of some goods, its rounded share is within the price of a part.
proof fn share_is_within_price(whole: Int, share: Int, units: Int, quantity: Int, price: Int) {
  require 0 < units <= quantity, 0 <= whole <= quantity * price
  require -quantity <= 2 * (share * quantity - whole * units) < quantity
  claim share <= units * price and whole - share <= (quantity - units) * price

  prove whole * units <= quantity * price * units
}

// Returns two portions of the same item as one.
pub fn Portion.plus(self, other: Portion) -> Portion {
  require other.unit_price == @unit_price
  require other.discounts.size == @discounts.size and other.payments.size == @payments.size
  claim add_up(self, other, result)

  var discounts = copy @discounts, payments = copy @payments
  money.deposit(edit discounts, other.discounts)
  money.deposit(edit payments, other.payments)
  Portion {
    quantity: @quantity + other.quantity,
    unit_price: @unit_price,
    tax: @tax + other.tax,
    discounts,
    payments,
  }
}
