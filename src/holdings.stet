// An order's units, counted by item. Bundles and gifts go by these counts, and not by lines.
import ./items { Item, Quantity }
import ./lines { Line }
import ./portions { Units }

// All the units that an order has of one item, how many of them are being picked, and how many an
// agent has asked for, if any.
pub data Holding { purchase_id: Int, item: Item, units: Quantity, locked: Units, asked: Units = 0 }
  where locked <= units, asked <= units

pub fn lines_by_item(held: [Line]) -> List<List<Line>> {
  held.group_by(line => (line.purchase_id, line.item.position)).values()
}

// `same` has all of an order's lines of one item.
pub fn Holding.new(same: [Line]) -> Holding {
  Holding {
    purchase_id: same[0].purchase_id,
    item: same[0].item,
    units: same.sum(line => line.portion.quantity),
    locked: same.sum(line => if line.is_locked() { line.portion.quantity } else { 0 }),
  }
}

// ## Terms for the claims in plans.stet and parcels.stet

pub spec fn is_gift(held: Holding) -> Bool { held.item.gift_for.size > 0 }

pub spec fn are_bundled(one: Holding, other: Holding) -> Bool {
  one.purchase_id == other.purchase_id
    and one.item.bundle is not none
    and one.item.bundle == other.item.bundle
}

pub spec fn earns(held: Holding, gift: Holding) -> Bool {
  held.purchase_id == gift.purchase_id
    and gift.item.gift_for.has(held.item.key)
    and not is_gift(held)
}

pub spec fn has_whole_bundles(holdings: [Holding]) -> Bool {
  every one in holdings {
    every other in holdings {
      if are_bundled(one, other) {
        one.units % one.item.per_bundle == 0
          and one.units / one.item.per_bundle == other.units / other.item.per_bundle
      }
    }
  }
}

pub spec fn has_earned_gifts(holdings: [Holding]) -> Bool {
  every gift in holdings {
    if is_gift(gift) {
      any held in holdings { earns(held, gift) }
    }
  }
}
