expect pro_rata(100, 1, 3) == 33 and pro_rata(100, 2, 3) == 67 and pro_rata(1, 1, 2) == 0
expect pro_rata(max_cents, 999_999_999, 1_000_000_000) == max_cents - 1000

test "the odd cent is drawn from the first of equal balances" {
  var balances: List<Cents> = [500, 0, 500, 500]
  expect draw(edit balances, 100) == [34, 0, 33, 33]
  expect balances == [466, 0, 467, 467]
}

test "nothing can be drawn from empty balances" {
  var balances: List<Cents> = [0, 0]
  expect draw(edit balances, 0) == [0, 0]
}

test "the largest amounts are drawn exactly" {
  var balances: List<Cents> = [max_cents, max_cents, 1]
  expect draw(edit balances, max_cents) == [max_cents / 2, max_cents / 2, 0]
}
