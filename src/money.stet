// Amounts of money, and dividing them without losing a cent.
import decimal

// This keeps even the largest combined order's total exact in a JavaScript client.
pub const max_cents = 1_000_000_000_000

// A count of the currency's smallest unit.
pub type Cents = Int where 0 <= it <= max_cents

// Returns `part` out of `whole` of `amount`, to the nearest whole number. A tie goes down.
pub fn pro_rata(amount: Cents, part: Int, whole: Int) -> Cents {
  require 0 <= part <= whole, 1 <= whole <= 1 << 40
  claim result <= amount
  claim -whole <= 2 * (result * whole - amount * part) < whole
  claim if part == 0 { result == 0 }
  claim if part == whole { result == amount }

  Int((2 * i128(amount) * part + whole - 1) / (2 * whole))
}

// Takes `amount` out of `balances`, in proportion to them, and returns what was taken from each.
// The odd cents go to the shares that were rounded down the most, and to the first of two that tie.
pub fn draw(edit balances: List<Cents>, amount: Cents) -> List<Cents> {
  require amount <= balances.sum()
  claim result.size == balances.size == (old balances).size
  claim result.sum() == amount and balances.sum() == (old balances).sum() - amount
  claim every i in 0..result.size { result[i] + balances[i] == (old balances)[i] }
  claim is_division(result, amount, old balances)

  // Each share is less than a cent from its exact proportion.
  claim every i in 0..result.size {
    amount == 0
      or (result[i] * (old balances).sum() - amount * (old balances)[i]).abs()
        < (old balances).sum()
  }

  if amount == 0 { return List.filled(balances.size, 0) }
  shares = decimal.split_by_weights(amount, balances) else panic("some balance is positive")
  var taken = List<Cents>()
  for i, share in shares {
    balances[i] -= share
    taken.push(share)
  }

  taken
}

// Whether these are just the shares that `draw` takes from such balances.
pub spec fn is_division(shares: [Cents], amount: Cents, balances: [Cents]) -> Bool {
  shares.size == balances.size
    and amount <= balances.sum()
    and if amount == 0 {
      every share in shares { share == 0 }
    } else {
      decimal.split_by_weights(amount, balances) is some(split)
        and every i, share in shares { share == split[i] }
    }
}

// Puts `amounts` back into `balances`, each into the one at its own position.
pub fn deposit(edit balances: List<Cents>, amounts: [Cents]) {
  require amounts.size == balances.size
  claim balances.size == amounts.size and balances.sum() == (old balances).sum() + amounts.sum()
  claim every i in 0..amounts.size { balances[i] == (old balances)[i] + amounts[i] }

  for i, amount in amounts { balances[i] += amount }
}

// Takes `amounts` out of `balances`, each from the one at its own position.
pub fn withdraw(edit balances: List<Cents>, amounts: [Cents]) {
  require amounts.size == balances.size
  claim balances.size == amounts.size and balances.sum() == (old balances).sum() - amounts.sum()
  claim every i in 0..amounts.size { balances[i] == (old balances)[i] - amounts[i] }

  for i, amount in amounts { balances[i] -= amount }
}
