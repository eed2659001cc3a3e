// Decides how many units of each item leave an order, given what an agent asked to move or cancel.
import ./holdings { Holding, are_bundled, earns, has_earned_gifts, has_whole_bundles, is_gift }
import ./money

pub type Purpose = move | cancellation
pub type Refusal = line_locked | splits_bundle | gift_stays_with_items

// Returns how many units of each holding go. That's exactly what was asked for, along with the rest
// of its bundles and the gifts that it earned. Only a cancellation may ask for more gifts than
// that.
pub fn plan(holdings: [Holding], purpose: Purpose) -> List<Int> {
  claim if succeeds { spares_locked_units(holdings, result) }
  claim if succeeds { takes_what_was_asked(holdings, result) }
  claim if succeeds { takes_whole_bundles(holdings, result) }
  claim if succeeds { takes_earned_gifts(holdings, result, purpose) }

  // It's only refused if there's no way to keep the rules.
  claim every allowed: List<Int> {
    if keeps_rules(holdings, allowed, purpose) { succeeds }
  }

  // Whatever could be split off can be cancelled, and just the same units go.
  claim every allowed: List<Int> {
    if keeps_rules(holdings, allowed, :move) { succeeds and result == allowed }
  }

  // A refusal gives a true reason.
  claim if fails :line_locked and has_whole_bundles(holdings) {
    any held in holdings { held.locked > 0 }
  }

  claim if fails :splits_bundle {
    any held in holdings { held.asked > 0 and held.item.bundle is not none }
  }

  claim if fails :gift_stays_with_items {
    any held in holdings { held.asked > 0 and is_gift(held) }
  }

  // A gift never goes without a qualifying item, unless it's cancelled by name. It's never left
  // behind without one.
  claim if succeeds {
    every i, gift in holdings {
      if is_gift(gift) and result[i] > 0 and (purpose == :move or gift.asked == 0) {
        any j, held in holdings { earns(held, gift) and result[j] > 0 }
      }
    }
  }

  claim if succeeds {
    every i, gift in holdings {
      if is_gift(gift) and result[i] < gift.units {
        any j, held in holdings { earns(held, gift) and result[j] < held.units }
      }
    }
  }

  // If nothing is being picked, items in no bundle are always free to go.
  claim if every held in holdings { held.locked == 0 and (held.asked == 0 or is_loose(held)) } {
    succeeds
  }

  // Gifts that aren't being picked can always be cancelled by themselves, and nothing else goes.
  claim if purpose == :cancellation and asks_for_unlocked_gifts(holdings) {
    succeeds and every i, held in holdings { result[i] == held.asked }
  }

  goods = holdings.map(held => goods_going(holdings, held))
  prove if has_whole_bundles(holdings) {
    every j, each in holdings { 0 <= goods[j] <= each.units }
  }

  going = List.filled_by(holdings.size, i => {
    if holdings[i].item.is_gift() {
      gifts_taken(holdings, goods, holdings[i], purpose)
    } else {
      goods[i]
    }
  })

  // This is the only plan that could keep the rules, so it's fair to refuse if it doesn't.
  prove every allowed: List<Int> {
    if keeps_rules(holdings, allowed, purpose) { going == allowed }
  } by {
    prove every i, held in holdings {
      if not is_gift(held) { goods[i] == allowed[i] }
    }

    prove every i, gift in holdings {
      if is_gift(gift) { going[i] == allowed[i] }
    } by {
      prove qualifying_going(holdings, goods, gift) == qualifying_going(holdings, allowed, gift)
    }
  }

  for i, held in holdings {
    if held.asked > 0 and going[i] != held.asked {
      fail if held.item.is_gift() { Refusal.gift_stays_with_items } else { Refusal.splits_bundle }
    }
  }

  for i, held in holdings {
    if going[i] > held.units - held.locked { fail Refusal.line_locked }
  }

  going
}

// ## The rules of a move or a cancellation

// `going` has the number of units that go of each holding.
spec fn keeps_rules(holdings: [Holding], going: [Int], purpose: Purpose) -> Bool {
  spares_locked_units(holdings, going)
    and takes_what_was_asked(holdings, going)
    and takes_whole_bundles(holdings, going)
    and takes_earned_gifts(holdings, going, purpose)
}

spec fn spares_locked_units(holdings: [Holding], going: [Int]) -> Bool {
  going.size == holdings.size
    and every i, held in holdings { 0 <= going[i] <= held.units - held.locked }
}

// What's asked for goes, no more and no less. Apart from gifts, anything else stays, unless it's in
// a bundle with something that was asked for.
spec fn takes_what_was_asked(holdings: [Holding], going: [Int]) -> Bool {
  going.size == holdings.size and every i, held in holdings {
    if held.asked > 0 or not (is_gift(held) or is_bundle_asked(holdings, held)) {
      going[i] == held.asked
    }
  }
}

spec fn is_bundle_asked(holdings: [Holding], held: Holding) -> Bool {
  any other in holdings { are_bundled(held, other) and other.asked > 0 }
}

// The same whole number of bundles goes of each item in a bundle.
spec fn takes_whole_bundles(holdings: [Holding], going: [Int]) -> Bool {
  going.size == holdings.size and every i, one in holdings {
    every j, other in holdings {
      if are_bundled(one, other) {
        going[i] % one.item.per_bundle == 0
          and going[i] / one.item.per_bundle == going[j] / other.item.per_bundle
      }
    }
  }
}

// Gifts go in proportion to their qualifying units, to the nearest whole gift, and stay on a tie.
spec fn takes_earned_gifts(holdings: [Holding], going: [Int], purpose: Purpose) -> Bool {
  going.size == holdings.size and every i, gift in holdings {
    if is_gift(gift) {
      is_gift_share(
        going[i],
        gift,
        qualifying_going(holdings, going, gift),
        qualifying(holdings, gift),
        purpose,
      )
    }
  }
}

// A cancellation may take more of a gift than the nearest, if that's just what was asked for.
spec fn is_gift_share(share: Int, gift: Holding, part: Int, whole: Int, purpose: Purpose) -> Bool {
  if purpose == :cancellation and is_above_nearest(gift.asked, gift.units, part, whole) {
    share == gift.asked
  } else {
    is_nearest(share, gift.units, part, whole)
  }
}

spec fn is_nearest(share: Int, amount: Int, part: Int, whole: Int) -> Bool {
  -whole <= 2 * (share * whole - amount * part) < whole
}

spec fn is_above_nearest(share: Int, amount: Int, part: Int, whole: Int) -> Bool {
  2 * (share * whole - amount * part) >= whole
}

spec fn qualifying(holdings: [Holding], gift: Holding) -> Int {
  holdings.sum(held => if earns(held, gift) { held.units } else { 0 })
}

spec fn qualifying_going(holdings: [Holding], going: [Int], gift: Holding) -> Int {
  range_list(0, holdings.size)
    .sum(i => if earns(holdings[i], gift) { going.get(i) else 0 } else { 0 })
}

// The rules leave no choice about what goes.
pub proof fn only_one_plan(holdings: [Holding], one: [Int], other: [Int], purpose: Purpose) {
  require keeps_rules(holdings, one, purpose), keeps_rules(holdings, other, purpose)
  claim one == other

  prove every i, held in holdings {
    if not is_gift(held) { one[i] == other[i] }
  }

  prove every i, gift in holdings {
    if is_gift(gift) { one[i] == other[i] }
  } by {
    prove qualifying_going(holdings, one, gift) == qualifying_going(holdings, other, gift)
  }
}

// An order whose bundles are whole, and whose gifts have a qualifying item, can always go as a
// whole if none of it is being picked.
pub proof fn whole_order_can_go(holdings: [Holding], going: [Int], purpose: Purpose) {
  require has_whole_bundles(holdings), has_earned_gifts(holdings)
  require going.size == holdings.size
  require every i, held in holdings { held.locked == 0 and going[i] == held.asked == held.units }
  claim keeps_rules(holdings, going, purpose)
}

// Nor is a plan for such an order refused by a panic. Nothing calls this: it's here to be proved.
pub fn plan_never_panics(holdings: [Holding], purpose: Purpose) {
  proved require has_whole_bundles(holdings) and has_earned_gifts(holdings)
  require holdings.size <= 1_000_000
  claim never panics

  _ = plan(holdings, purpose)
}

spec fn asks_for_unlocked_gifts(holdings: [Holding]) -> Bool {
  every held in holdings {
    held.asked == 0 or (is_gift(held) and held.asked <= held.units - held.locked)
  }
}

spec fn is_loose(held: Holding) -> Bool { held.item.bundle is none and not is_gift(held) }

// ## Working out what goes

fn goods_going(holdings: [Holding], held: Holding) -> Int {
  claim result >= 0
  claim if held.item.bundle is none { result == held.asked }
  claim if has_whole_bundles(holdings) and holdings.has(held) { result <= held.units }
  claim if held.item.bundle is not none
      and every each in holdings { each.asked == 0 or is_loose(each) } {
    result == 0
  }

  bundle = held.item.bundle else return held.asked
  bundles_asked(holdings, held.purchase_id, bundle) * held.item.per_bundle
}

spec fn is_in_bundle(held: Holding, purchase_id: Int, bundle: Str) -> Bool {
  held.purchase_id == purchase_id and held.item.bundle is some(name) and name == bundle
}

// The most whole bundles that any of the bundle's items was asked for.
fn bundles_asked(holdings: [Holding], purchase_id: Int, bundle: Str) -> Int {
  claim result >= 0
  claim every held in holdings {
    if is_in_bundle(held, purchase_id, bundle) { held.asked / held.item.per_bundle <= result }
  }

  claim result == 0 or any held in holdings {
    is_in_bundle(held, purchase_id, bundle) and held.asked / held.item.per_bundle == result
  }

  var most = 0
  for held in holdings {
    if held.purchase_id == purchase_id and held.item.bundle is some(name) and name == bundle {
      most = max(most, held.asked / held.item.per_bundle)
    }
  }

  most
}

// Returns how many of a gift go. A cancellation may name more than would go anyway.
fn gifts_taken(holdings: [Holding], goods: [Int], gift: Holding, purpose: Purpose) -> Int {
  require goods.size == holdings.size
  claim is_gift_share(
    result,
    gift,
    qualifying_going(holdings, goods, gift),
    qualifying(holdings, gift),
    purpose,
  )

  earned = gifts_in_proportion(holdings, goods, gift)
  if purpose == :cancellation { max(earned, gift.asked) } else { earned }
}

// Returns how many of a gift its qualifying units take along. `goods` is what goes of each holding.
fn gifts_in_proportion(holdings: [Holding], goods: [Int], gift: Holding) -> Int {
  require goods.size == holdings.size
  claim 0 <= result <= gift.units
  claim is_nearest(
    result,
    gift.units,
    qualifying_going(holdings, goods, gift),
    qualifying(holdings, gift),
  )
  claim result == 0 or any i, held in holdings { earns(held, gift) and goods[i] > 0 }
  claim result == gift.units
    or any i, held in holdings { earns(held, gift) and goods[i] < held.units }

  var going = 0, staying = 0
  for i, held in holdings {
    invariant if (every j, each in holdings { 0 <= goods[j] <= each.units }) {
      going >= 0 and staying >= 0 and going + staying <= i * 1_000_000
    }

    invariant going == qualifying_going(holdings[..i], goods, gift)
    invariant going + staying == qualifying(holdings[..i], gift)
    invariant going <= 0 or any j in 0..i { earns(holdings[j], gift) and goods[j] > 0 }

    // Likewise, units are only counted as staying if some qualifying item does stay.
    invariant staying <= 0
      or any j in 0..i { earns(holdings[j], gift) and goods[j] < holdings[j].units }

    if held.purchase_id != gift.purchase_id or held.item.is_gift() { continue }
    if gift.item.gift_for.has(held.item.key) {
      going += goods[i]
      staying += held.units - goods[i]
    }
  }

  if going + staying == 0 { panic("a gift is always with a qualifying item") }
  money.pro_rata(gift.units, going, going + staying)
}
