// Holdings for the tests of plans and parcels.
import ./holdings { Holding }
import ./items { Item, Quantity }

pub fn holding(
  key: Str,
  units: Quantity,
  bundle: Text? = none,
  per_bundle: Quantity = 1,
  gift_for: List<Text> = [],
  purchase_id: Int = 1,
) -> Holding {
  item = Item {
    key,
    position: 0,
    sku: key,
    quantity: units,
    unit_price: 0,
    tax: 0,
    bundle,
    per_bundle,
    gift_for,
  }

  Holding { purchase_id, item, units, locked: 0 }
}

pub fn camera_order(purchase_id: Int = 1) -> List<Holding> {
  [
    holding("camera", 2, bundle: "kit", purchase_id: purchase_id),
    holding("battery", 4, bundle: "kit", per_bundle: 2, purchase_id: purchase_id),
    holding("film", 3, purchase_id: purchase_id),
    holding("album", 1, gift_for: ["film"], purchase_id: purchase_id),
  ]
}
