const camera = Goods { quantity: 1, unit_price: 30_000, tax: 2_000 }
const films = Goods { quantity: 10, unit_price: 1_000, tax: 500 }
const gift = Goods { quantity: 1, unit_price: 0, tax: 0 }

fn credit(amount: Cents, covers: [Int] = [0, 1, 2]) -> Credit {
  Credit { amount, covers: Set.of(covers) }
}

test "a discount goes by price, and a payment by what's left to pay" {
  made = apportion([camera, films, gift], [credit(4_000)], [credit(3_850), credit(34_650)])
  expect made.map(each => each.discounts[0]) == [3_000, 1_000, 0]
  expect made.map(each => each.payments[0]) == [2_900, 950, 0]
  expect made.map(each => each.payments[1]) == [26_100, 8_550, 0]
}

test "a discount or a payment for certain goods goes to those alone" {
  made = apportion(
    [camera, films, gift],
    [credit(10_000, [1]), credit(1_000)],
    [credit(500, [1]), credit(31_000)],
  )
  expect made[0].discounts == [0, 1_000] and made[0].payments == [0, 31_000]
  expect made[1].discounts == [10_000, 0] and made[1].payments == [500, 0]
}

test "amounts that are a cent out are refused" {
  expect apportion([films], [credit(10_001)], [credit(499)]) fails :discount_too_large
  expect apportion([films], [], [credit(10_501)]) fails :overpaid
  expect apportion([films], [], [credit(10_499)]) fails :underpaid
  expect apportion([camera, films], [], [credit(10_501, [1]), credit(31_999)]) fails :overpaid
}

test "goods that cost nothing need no payment" {
  expect apportion([gift], [], [])[0].payments.is_empty()
}

type Small = Int where 0 <= it <= 50

test "a purchase that adds up is always accepted" (
  lines: List<(Small, Small, Small)>,
  a: Small,
  b: Small,
) {
  goods = lines.map(((extra, unit_price, tax)) => Goods { quantity: extra + 1, unit_price, tax })
  all = List.filled_by(goods.size, i => i)
  price = goods.sum(each => each.quantity * each.unit_price)
  discount = price * a / 50
  due = price - discount + goods.sum(each => each.tax)
  discounts = [credit(discount / 3, all), credit(discount - discount / 3, all)]
  payments = [credit(due * b / 50, all), credit(due - due * b / 50, all)]
  expect apportion(goods, discounts, payments).sum(each => each.payments.sum()) == due
}
