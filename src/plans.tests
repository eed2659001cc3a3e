import ./portions { Units }
import ./sample_holdings { camera_order, holding }

fn planned(
  take holdings: List<Holding>,
  asked: [Units],
  locked: [Units] = [],
  purpose: Purpose = :move,
) -> List<Int> {
  for i, units in asked { holdings[i].asked = units }
  for i, units in locked { holdings[i].locked = units }
  plan(holdings, purpose)
}

test "one item of a bundle takes the rest of it along" {
  expect planned(camera_order(), [1]) == [1, 2, 0, 0]
  expect planned(camera_order(), [0, 4]) == [2, 4, 0, 0]
  expect planned(camera_order(), [1, 2]) == [1, 2, 0, 0]
}

test "quantities that aren't the same whole bundles are refused" {
  expect planned(camera_order(), [0, each(1, 3)]) fails :splits_bundle
  expect planned(camera_order(), [2, 2]) fails :splits_bundle
}

test "a gift goes with most of its qualifying units" {
  expect planned(camera_order(), [0, 0, 1]) == [0, 0, 1, 0]
  expect planned(camera_order(), [0, 0, 2]) == [0, 0, 2, 1]
  expect planned(camera_order(), [0, 0, 3, 1]) == [0, 0, 3, 1]
  expect planned(camera_order(), [0, 0, each(0, 1), 1]) fails :gift_stays_with_items
}

test "a gift for each unit goes with each unit" {
  units = each(1..=5)
  expect planned([holding("a", 5), holding("gift", 10, gift_for: ["a"])], [units])
    == [units, 2 * units]
}

test "a gift for two items stays on a tie, and goes with the last of them" {
  gift = holding("gift", 1, gift_for: ["a", "b"])
  expect planned([holding("a", 1), holding("b", 1), gift], [1]) == [1, 0, 0]
  expect planned([holding("b", 1), gift], [1]) == [1, 1]
}

test "a gift follows an item that goes because of its bundle" {
  holdings = camera_order() + [holding("charger", 1, gift_for: ["battery"])]
  expect planned(holdings, [2]) == [2, 4, 0, 0, 1]
}

test "a lock holds back the rest of its bundle, and the items that its gift would go with" {
  expect planned(camera_order(), [1], locked: [0, 4]) fails :line_locked
  expect planned(camera_order(), [1], locked: [0, 2]) == [1, 2, 0, 0]
  expect planned(camera_order(), [0, 0, 3], locked: [0, 0, 0, 1]) fails :line_locked
  expect planned(camera_order(), [0, 0, 1], locked: [2, 4, 0, 1]) == [0, 0, 1, 0]
}

test "another purchase's bundles and gifts stay, though they have the same names" {
  expect planned(camera_order(1) + camera_order(2), [1, 0, 3]) == [1, 2, 3, 1, 0, 0, 0, 0]
}

test "a bundle that nobody asked for stays, even if another of the same purchase goes" {
  holdings = camera_order() + [holding("pot", 2, bundle: "tea"), holding("cup", 2, bundle: "tea")]
  expect planned(holdings, [1]) == [1, 2, 0, 0, 0, 0]
  expect planned(holdings, [0, 0, 0, 0, 0, 2], locked: [2, 4]) == [0, 0, 0, 0, 2, 2]
}

fn mugs_cancelled(asked: [Units], locked: [Units] = []) -> List<Int> {
  holdings = [holding("mug", 3), holding("coaster", 3, gift_for: ["mug"])]
  planned(holdings, asked, locked, :cancellation)
}

test "a cancellation may name more of a gift than would go anyway, but not fewer" {
  expect mugs_cancelled([1]) == [1, 1]
  expect mugs_cancelled([1, 2]) == [1, 2]
  expect mugs_cancelled([0, 1]) == [0, 1]
  expect mugs_cancelled([each(2, 3), 1]) fails :gift_stays_with_items
}

test "a gift can be cancelled while its item is locked, but not while it's locked itself" {
  expect mugs_cancelled([0, 3], locked: [3]) == [0, 3]
  expect mugs_cancelled([0, 1], locked: [3, 2]) == [0, 1]
  expect mugs_cancelled([1], locked: [0, 3]) fails :line_locked
}
