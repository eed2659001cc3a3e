import ./portions { Units }
import ./sample_holdings { camera_order }

fn ship_picked(holdings: [Holding], locked: [Units]) {
  check_picked_can_ship(List.filled_by(holdings.size, at => {
    Holding { ..copy holdings[at], locked: locked.get(at) else 0 }
  }))
}

test "what's picked can ship if it's a whole number of bundles" {
  ship_picked(camera_order(), [2, 4])
  ship_picked(camera_order(), [1, 2])
  expect ship_picked(camera_order(), [each(0, 1), 4]) fails :splits_bundle
  expect ship_picked(camera_order(), [2, each(0, 2)]) fails :splits_bundle
  expect ship_picked(camera_order(), [1, 3]) fails :splits_bundle
}

test "a gift doesn't ship or wait without a qualifying item, but needn't be in proportion" {
  ship_picked(camera_order(), [0, 0, 3, 1])
  ship_picked(camera_order(), [0, 0, each(1, 2), each(0, 1)])
  expect ship_picked(camera_order(), [0, 0, 3, 0]) fails :gift_stays_with_items
  expect ship_picked(camera_order(), [0, 0, 0, 1]) fails :gift_stays_with_items
}

test "another purchase's picked goods don't complete a bundle or earn a gift" {
  both = camera_order(1) + camera_order(2)
  ship_picked(both, [2, 4, 3, 1])
  expect ship_picked(both, [2, 0, 0, 0, 0, 4]) fails :splits_bundle
  expect ship_picked(both, [0, 0, 0, 1, 0, 0, 3, 1]) fails :gift_stays_with_items
}
