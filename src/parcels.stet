// Decides whether an order's picked units can ship as one parcel, while the rest wait for another.
import ./holdings { Holding, are_bundled, earns, has_whole_bundles, is_gift }

pub type Refusal = splits_bundle | gift_stays_with_items

// Refuses to part the locked units from the rest, if either would be left with some of a bundle or
// with a gift that nothing there earned. Gifts needn't be in proportion.
pub fn check_picked_can_ship(holdings: [Holding]) {
  // Both parcels keep the rules, and it's only refused if one wouldn't.
  claim if has_whole_bundles(holdings) {
    succeeds == (is_sound(holdings, :picked) and is_sound(holdings, :rest))
  }

  // A refusal gives a true reason.
  claim if fails :splits_bundle { not keeps_bundles_whole(holdings, :picked) }
  claim if fails :gift_stays_with_items {
    any gift in holdings {
      is_alone(holdings, gift, :picked) or is_alone(holdings, gift, :rest)
    }
  }

  for held in holdings {
    if is_partly_picked_bundle(holdings, held) { fail Refusal.splits_bundle }
  }

  for held in holdings {
    if is_stranded_gift(holdings, held) { fail Refusal.gift_stays_with_items }
  }
}

type Parcel = picked | rest

spec fn units_in(parcel: Parcel, held: Holding) -> Int {
  if parcel == :picked { held.locked } else { held.units - held.locked }
}

spec fn is_sound(holdings: [Holding], parcel: Parcel) -> Bool {
  keeps_bundles_whole(holdings, parcel)
    and every gift in holdings { not is_alone(holdings, gift, parcel) }
}

spec fn keeps_bundles_whole(holdings: [Holding], parcel: Parcel) -> Bool {
  every one in holdings { matches_its_bundle(holdings, one, parcel) }
}

// The parcel has the same whole number of bundles of this item as of each other in its bundle.
spec fn matches_its_bundle(holdings: [Holding], one: Holding, parcel: Parcel) -> Bool {
  every other in holdings {
    if are_bundled(one, other) {
      units_in(parcel, one) % one.item.per_bundle == 0
        and units_in(parcel, one) / one.item.per_bundle
          == units_in(parcel, other) / other.item.per_bundle
    }
  }
}

// The parcel has some of this gift, and nothing that earns it.
spec fn is_alone(holdings: [Holding], gift: Holding, parcel: Parcel) -> Bool {
  is_gift(gift)
    and units_in(parcel, gift) > 0
    and every held in holdings { not earns(held, gift) or units_in(parcel, held) == 0 }
}

fn is_partly_picked_bundle(holdings: [Holding], held: Holding) -> Bool {
  claim result == not matches_its_bundle(holdings, held, :picked)

  bundle = held.item.bundle else return false
  (bundles, spare) = (held.locked / held.item.per_bundle, held.locked % held.item.per_bundle)
  holdings.any(other => {
    other.purchase_id == held.purchase_id
      and other.item.bundle == bundle
      and (spare != 0 or other.locked / other.item.per_bundle != bundles)
  })
}

fn is_stranded_gift(holdings: [Holding], gift: Holding) -> Bool {
  claim result == (is_alone(holdings, gift, :picked) or is_alone(holdings, gift, :rest))

  if not gift.item.is_gift() { return false }
  var ships_alone = gift.locked > 0, waits_alone = gift.locked < gift.units
  for at, held in holdings {
    invariant ships_alone == is_alone(holdings[..at], gift, :picked)
    invariant waits_alone == is_alone(holdings[..at], gift, :rest)

    if held.purchase_id != gift.purchase_id or held.item.is_gift() { continue }
    if not gift.item.gift_for.has(held.item.key) { continue }
    if held.locked > 0 { ships_alone = false }
    if held.locked < held.units { waits_alone = false }
  }

  ships_alone or waits_alone
}
