// Decides what leaves an order, given what an agent asked to move.
import ./items { Item, Quantity }
import ./money
import ./portions { Units }

// All the units that an order has of one item, how many of them are being picked, and how many the
// agent asked for.
pub data Holding { purchase_id: Int, item: Item, units: Quantity, locked: Units, asked: Units }
  where locked <= units, asked <= units

pub type Refusal = line_locked | splits_bundle | gift_stays_with_items

// Returns how many units of each holding go. That's exactly what was asked for, along with the rest
// of its bundles and the gifts that it earned.
pub fn plan(holdings: [Holding]) -> List<Int> {
  claim if succeeds { result.size == holdings.size }

  // Units that are being picked never go.
  claim if succeeds {
    every i, held in holdings { 0 <= result[i] <= held.units - held.locked }
  }

  // What's asked for goes, no more and no less, and no unrelated item goes with it.
  claim if succeeds {
    every i, held in holdings {
      if held.asked > 0 or is_loose(held) { result[i] == held.asked }
    }
  }

  // The same whole number of bundles goes of each item in a bundle.
  claim if succeeds {
    every i, one in holdings {
      every j, other in holdings {
        if are_bundled(one, other) {
          result[i] % one.item.per_bundle == 0
            and result[i] / one.item.per_bundle == result[j] / other.item.per_bundle
        }
      }
    }
  }

  // A gift never goes without a qualifying item, and is never left behind without one.
  claim if succeeds {
    every i, gift in holdings {
      if is_gift(gift) and result[i] > 0 {
        any j, held in holdings { earns(held, gift) and result[j] > 0 }
      }
    }
  }

  claim if succeeds {
    every i, gift in holdings {
      if is_gift(gift) and result[i] < gift.units {
        any j, held in holdings { earns(held, gift) and result[j] < held.units }
      }
    }
  }

  // If nothing is being picked, items in no bundle are always free to go.
  claim if every held in holdings { held.locked == 0 and (held.asked == 0 or is_loose(held)) } {
    succeeds
  }

  goods = holdings.map(held => goods_going(holdings, held))
  going = List.filled_by(holdings.size, i => {
    if holdings[i].item.is_gift() { gifts_going(holdings, goods, holdings[i]) } else { goods[i] }
  })

  for i, held in holdings {
    if held.asked > 0 and going[i] != held.asked {
      fail if held.item.is_gift() { Refusal.gift_stays_with_items } else { Refusal.splits_bundle }
    }
  }

  for i, held in holdings {
    if going[i] > held.units - held.locked { fail Refusal.line_locked }
  }

  going
}

spec fn is_gift(held: Holding) -> Bool { held.item.gift_for.size > 0 }
spec fn is_loose(held: Holding) -> Bool { held.item.bundle is none and not is_gift(held) }

spec fn are_bundled(one: Holding, other: Holding) -> Bool {
  one.purchase_id == other.purchase_id
    and one.item.bundle is not none
    and one.item.bundle == other.item.bundle
}

spec fn earns(held: Holding, gift: Holding) -> Bool {
  held.purchase_id == gift.purchase_id
    and gift.item.gift_for.has(held.item.key)
    and not is_gift(held)
}

fn goods_going(holdings: [Holding], held: Holding) -> Int {
  claim result >= 0
  claim if held.item.bundle is none { result == held.asked }
  claim if held.item.bundle is not none
      and every each in holdings { each.asked == 0 or is_loose(each) } {
    result == 0
  }

  bundle = held.item.bundle else return held.asked
  bundles_asked(holdings, held.purchase_id, bundle) * held.item.per_bundle
}

// The most whole bundles that any of the bundle's items was asked for.
fn bundles_asked(holdings: [Holding], purchase_id: Int, bundle: Str) -> Int {
  claim result >= 0
  claim if every held in holdings { held.asked == 0 or is_loose(held) } { result == 0 }

  var most = 0
  for held in holdings {
    if held.purchase_id == purchase_id and held.item.bundle is some(name) and name == bundle {
      most = max(most, held.asked / held.item.per_bundle)
    }
  }

  most
}

// Gifts go in proportion to their qualifying units. `goods` is what goes of each holding.
fn gifts_going(holdings: [Holding], goods: [Int], gift: Holding) -> Int {
  require goods.size == holdings.size
  claim 0 <= result <= gift.units
  claim result == 0 or any i, held in holdings { earns(held, gift) and goods[i] > 0 }
  claim result == gift.units
    or any i, held in holdings { earns(held, gift) and goods[i] < held.units }

  var going = 0, staying = 0
  for i, held in holdings {
    invariant going <= 0 or any j in 0..i { earns(holdings[j], gift) and goods[j] > 0 }

    // Likewise, units are only counted as staying if some qualifying item does stay.
    invariant staying <= 0
      or any j in 0..i { earns(holdings[j], gift) and goods[j] < holdings[j].units }

    if held.purchase_id != gift.purchase_id or held.item.is_gift() { continue }
    if gift.item.gift_for.has(held.item.key) {
      going += goods[i]
      staying += held.units - goods[i]
    }
  }

  if going + staying == 0 { panic("a gift is always with a qualifying item") }
  money.pro_rata(gift.units, going, going + staying)
}
