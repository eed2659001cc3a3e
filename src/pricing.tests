import decimal

const camera = Goods { quantity: 1, unit_price: 30_000, tax: 2_000 }
const films = Goods { quantity: 10, unit_price: 1_000, tax: 500 }
const gift = Goods { quantity: 1, unit_price: 0, tax: 0 }

fn credit(amount: Cents, covers: [Int] = [0, 1, 2]) -> Credit {
  Credit { amount, covers: Set.of(covers) }
}

test "a discount goes by price, and a payment by what's left to pay" {
  made = apportion([camera, films, gift], [credit(4_000)], [credit(3_850), credit(34_650)])
  expect made.map(each => each.discounts[0]) == [3_000, 1_000, 0]
  expect made.map(each => each.payments[0]) == [2_900, 950, 0]
  expect made.map(each => each.payments[1]) == [26_100, 8_550, 0]
}

test "a discount or a payment for certain goods goes to those alone" {
  made = apportion(
    [camera, films, gift],
    [credit(10_000, [1]), credit(1_000)],
    [credit(500, [1]), credit(31_000)],
  )
  expect made[0].discounts == [0, 1_000] and made[0].payments == [0, 31_000]
  expect made[1].discounts == [10_000, 0] and made[1].payments == [500, 0]
}

test "amounts that are a cent out are refused" {
  expect apportion([films], [credit(10_001)], [credit(499)]) fails :discount_too_large
  expect apportion([films], [], [credit(10_501)]) fails :overpaid
  expect apportion([films], [], [credit(10_499)]) fails :underpaid
  expect apportion([camera, films], [], [credit(10_501, [1]), credit(31_999)]) fails :overpaid
}

test "goods that cost nothing need no payment" {
  expect apportion([gift], [], [])[0].payments.is_empty()
}

type Small = Int where 0 <= it <= 50

test "a purchase that adds up is always accepted" (
  lines: List<(Small, Small, Small)>,
  a: Small,
  b: Small,
) {
  goods = lines.map(((extra, unit_price, tax)) => Goods { quantity: extra + 1, unit_price, tax })
  all = List.filled_by(goods.size, i => i)
  price = goods.sum(each => each.quantity * each.unit_price)
  discount = price * a / 50
  due = price - discount + goods.sum(each => each.tax)
  discounts = [credit(discount / 3, all), credit(discount - discount / 3, all)]
  payments = [credit(due * b / 50, all), credit(due - due * b / 50, all)]
  expect apportion(goods, discounts, payments).sum(each => each.payments.sum()) == due
}

// ## Purchases of every shape

// What a discount or a payment gives one of the goods, or none if it doesn't cover that one.
type Gives = [Small?; 4]
type Several = List<Gives> where it.size <= 5

data Basket { goods: List<Goods>, discounts: List<Credit>, payments: List<Credit> }

// Works back from a spreading to a purchase that it fits.
fn basket_for(discounts: Several, payments: Several, taxes: [Small; 4]) -> Basket {
  goods = List.filled_by(4, i => {
    paid = payments.sum(gives => gives[i] else 0)
    tax = min(taxes[i], paid)
    Goods { quantity: 1, unit_price: discounts.sum(gives => gives[i] else 0) + paid - tax, tax }
  })

  Basket { goods, discounts: discounts.map(credit_for), payments: payments.map(credit_for) }
}

fn credit_for(gives: Gives) -> Credit {
  credit(gives.sum(share => share else 0), [0, 1, 2, 3].filter(i => gives[i] is not none))
}

// Whether the credits can all be placed. By Hall's theorem they can, unless some of them together
// are more than the goods that they cover could take.
fn can_place(goods: [Goods], discounts: [Credit], payments: [Credit]) -> Bool {
  for chosen in 0..1 << (discounts.size + payments.size) {
    off = some_of(discounts, chosen)
    paid = some_of(payments, chosen >> discounts.size)
    var room = 0
    for i, each in goods {
      if paid.any(one => one.covers.has(i)) {
        room += each.quantity * each.unit_price + each.tax
      } else if off.any(one => one.covers.has(i)) {
        room += each.quantity * each.unit_price
      }
    }

    if (off + paid).sum(one => one.amount) > room { return false }
  }

  true
}

fn some_of(credits: [Credit], bits: Int) -> List<Credit> {
  List.filled_by(credits.size, at => at).filter(at => (bits >> at) % 2 == 1).map(at => credits[at])
}

fn Basket.expected_refusal(self) -> Refusal? {
  if not can_place(@goods, @discounts, []) { return :discount_too_large }
  if not can_place(@goods, @discounts, @payments) { return :overpaid }
  due = @goods.sum(each => each.quantity * each.unit_price + each.tax)
  if (@discounts + @payments).sum(one => one.amount) < due { :underpaid } else { none }
}

// Returns each of the goods' shares of the discounts and then of the payments.
fn Basket.shares(self) -> List<List<Cents>> {
  apportion(@goods, @discounts, @payments).map(each => each.discounts + each.payments)
}

fn Basket.expect_fits(self, shares: [List<Cents>]) {
  for at, one in @discounts + @payments {
    expect shares.sum(each => each[at]) == one.amount
    for i, each in shares { expect each[at] == 0 or one.covers.has(i) }
  }

  for i, each in @goods {
    price = each.quantity * each.unit_price
    expect shares[i][..@discounts.size].sum() <= price and shares[i].sum() == price + each.tax
  }
}

// Spreads each credit just once, by what's still owed. Returns none if one doesn't fit that way.
fn Basket.shares_in_proportion(self) -> List<List<Int>>? {
  var shares = @goods.map(_ => List<Int>())
  for at, one in @discounts + @payments {
    owed = List.filled_by(@goods.size, i => {
      Goods { quantity, unit_price, tax } = @goods[i]
      due = quantity * unit_price + if at < @discounts.size { 0 } else { tax }
      if one.covers.has(i) { due - shares[i].sum() } else { 0 }
    })

    if one.amount > owed.sum() { return none }
    row = decimal.split_by_weights(one.amount, owed) else owed
    for i, share in row { shares[i].push(share) }
  }

  shares
}

test "a purchase that some spreading fits is accepted, and in proportion if that fits" (
  discounts: Several,
  payments: Several,
  taxes: [Small; 4],
) {
  basket = basket_for(discounts, payments, taxes)
  shares = basket.shares()
  basket.expect_fits(shares)
  if basket.shares_in_proportion() is some(expected) {
    expect shares.map(each => each.map(share => Int(share))) == expected
  }
}

// Some cents are taken from one credit, and others are added to another.
test "a purchase is refused just when no spreading fits, and for the first reason" (
  discounts: Several,
  payments: Several,
  taxes: [Small; 4],
  from: Small,
  to: Small,
  fewer: Small,
  more: Small?,
) {
  made = basket_for(discounts, payments, taxes)
  var credits = made.discounts + made.payments
  if credits.is_empty() { return }
  taken = min(fewer, credits[from % credits.size].amount)
  credits[from % credits.size].amount -= taken
  credits[to % credits.size].amount += more else taken

  count = discounts.size
  basket = Basket { goods: made.goods, discounts: credits[..count], payments: credits[count..] }
  shares = basket.shares() catch Refusal(refusal) {
    expect some(refusal) == basket.expected_refusal()
    return
  }

  expect basket.expected_refusal() is none
  basket.expect_fits(shares)
}

// ## Making room

const plain = Goods { quantity: 1, unit_price: 1_000, tax: 0 }

test "a share that gives way leaves and lands in proportion" {
  goods = [1_000, 3_000, 2_000, 4_000].map(unit_price => Goods { ..plain, unit_price })
  made =
    apportion(goods, [credit(1_000, [0, 1, 2, 3])], [credit(3_720, [0, 1]), credit(5_280, [2, 3])])
  expect made.map(each => each.discounts[0]) == [70, 210, 240, 480]
}

test "a payment gives way before a discount does" {
  made = apportion([plain, plain], [credit(200)], [credit(900), credit(900, [0])])
  expect made.map(each => each.discounts + each.payments) == [[100, 0, 900], [100, 900, 0]]
}

test "room is made through as many credits as it takes" {
  made = apportion(
    [plain, plain, plain, plain],
    [credit(1_000, [2, 3]), credit(1_000, [1, 2])],
    [credit(1_000, [0, 1]), credit(1_000, [0])],
  )
  expect made.map(each => (each.discounts + each.payments).find(1_000) else -1) == [3, 2, 1, 0]
}

test "a discount that gives way never lands on tax" {
  goods = [plain, Goods { ..plain, tax: 500 }]
  made = apportion(goods, [credit(1_000)], [credit(500, [1]), credit(1_000, [0])])
  expect made.map(each => each.discounts + each.payments) == [[0, 0, 1_000], [1_000, 500, 0]]
  expect apportion(goods, [credit(1_001)], [credit(499, [1]), credit(1_000, [0])]) fails :overpaid
}
