fn portion(
  quantity: Units,
  unit_price: Cents,
  tax: Cents,
  discounts: List<Cents>,
  payments: List<Cents>,
) -> Portion {
  Portion.of(quantity, unit_price, tax, discounts, payments) else panic("it adds up")
}

test "money that doesn't add up is refused" {
  expect Portion.of(1, 100, 8, [10], [98]) is not none
  expect Portion.of(1, 100, 8, [10], [each(97, 99)]) is none
  expect Portion.of(1, 100, 8, [101], [7]) is none
  expect Portion.of(0, 100, 8, [], [8]) is none
}

test "one unit of three takes a third of the discount, the tax and each payment" {
  (taken, left) = portion(3, 1000, 200, [100], [2100, 1000]).divide(1)
  expect taken == portion(1, 1000, 67, [33], [700, 334])
  expect left == portion(2, 1000, 133, [67], [1400, 666])
}

test "two discounts that make goods free don't both round toward one unit" {
  (taken, left) = portion(2, 1, 0, [1, 1], []).divide(1)
  expect taken.discounts == [1, 0] and left.discounts == [0, 1]
}

test "the largest portion divides" {
  half = money.max_cents / 2
  whole = portion(max_units, 1_000_000, half, [half], [money.max_cents])
  (taken, left) = whole.divide(each(1, max_units - 1, max_units))
  expect taken.plus(left) == whole
}

test "units taken one at a time each get a fair share, and add up again" {
  (quantity, tax, discount) = (each(1..8), each(0, 1, 5, 13), each(0, 1, 6))
  due = quantity * 7 - discount + tax
  whole = portion(quantity, 7, tax, [discount / 2, discount - discount / 2], [due - 1, 1])
  var left = copy whole, pieces = List<Portion>()
  while left.quantity > 0 {
    (unit, rest) = left.divide(1)
    expect (unit.tax * quantity - tax).abs() < quantity
    expect (unit.discounts.sum() * quantity - discount).abs() < quantity
    pieces.push(unit)
    left = rest
  }

  for piece in pieces { left = left.plus(piece) }
  expect left == whole
}
