// The things that were bought, and how they're tied to each other.
import sql { Row }
import ./money { Cents }
import ./portions { Units }

pub type Quantity = Units where it >= 1

// One row of a purchase, which never changes. Its `key` is unique in that purchase.
pub data Item is Row {
  key: Text,
  position: Int,
  sku: Text,
  quantity: Quantity,
  unit_price: Cents,
  tax: Cents,
  bundle: Text?,
  per_bundle: Quantity,  // How many units of it one bundle has, or 1 if it's in none.
  gift_for: List<Text>,  // If it's a gift, the keys of its qualifying items.
} where bundle is none or gift_for.is_empty()

pub fn Item.is_gift(self) -> Bool { not @gift_for.is_empty() }
