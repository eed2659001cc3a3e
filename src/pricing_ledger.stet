// Places discounts and payments one at a time, and moves earlier shares aside when one doesn't fit.
// That's a maximum flow by shortest augmenting paths, so the work doesn't grow with the amounts.
// The graph library's flows are of no use here, as their capacities have only 32 bits.
part of pricing

// `rows` has the shares of each credit, and then a last row for what's still owed, tax included.
type Ledger {
  goods: List<Goods>,
  credits: List<Credit>,  // The discounts, and then the payments.
  discount_count: Int,
  covers: List<List<Bool>>,  // Each credit's goods again, in a form that's quicker to search.
  rows: List<List<Cents>>,
  net_prices: List<Cents>,  // Each price, less its discounts so far.
}
  claim 0 <= @discount_count <= @credits.size and @credits.size == @covers.size == @rows.size - 1
  claim @net_prices.size == @goods.size and every row in @rows { row.size == @goods.size }
  claim every at, credit in @credits {
    @covers[at].size == @goods.size and every i in 0..@goods.size {
      @covers[at][i] == credit.covers.has(i) and (@rows[at][i] == 0 or credit.covers.has(i))
    }
  }

  claim every i, each in @goods {
    taken(@rows, i) == each.quantity * each.unit_price + each.tax
      and taken(@rows[..@discount_count], i) == each.quantity * each.unit_price - @net_prices[i]
  }

fn Ledger.new(goods: [Goods], discounts: [Credit], payments: [Credit]) -> Ledger {
  claim result.goods == goods and identical(result.credits, discounts + payments)
  claim result.discount_count == discounts.size
  claim every at in 0..result.credits.size { result.rows[at].sum() == 0 }

  credits = discounts + payments
  covers = credits.map(credit => List.filled_by(goods.size, i => credit.covers.has(i)))
  var rows = List<List<Cents>>()
  rows.grow_by(credits.size, List.filled(goods.size, 0))
  rows.push(goods.map(each => each.quantity * each.unit_price + each.tax))
  Ledger {
    goods,
    credits,
    discount_count: discounts.size,
    covers,
    rows,
    net_prices: goods.map(each => each.quantity * each.unit_price),
  }
}

fn Ledger.owed_row(self) -> Int { @credits.size }

// Shares out the credit at `at`. Returns false if it can't be placed beside the earlier ones.
fn Ledger.place(edit self, at: Int) -> Bool {
  require 0 <= at < @credits.size, @rows[at].sum() == 0
  claim @is_for_same(old self)
  claim every other in 0..@credits.size {
    other == at or @rows[other].sum() == (old @rows)[other].sum()
  }

  claim if result { @rows[at].sum() == @credits[at].amount }
  claim if not result { @rows[at].sum() < @credits[at].amount and @is_stuck(at) }

  // If what's owed has room for it, nothing else moves.
  claim if @credits[at].amount <= (old self).room(at, @credits.size).sum() {
    result
      and money.is_division(@rows[at], @credits[at].amount, (old self).room(at, @credits.size))
      and every other in 0..@credits.size { other == at or @rows[other] == (old @rows)[other] }
  }

  fitting = min(@credits[at].amount, @room(at, @owed_row()).sum())
  @shift(at, @owed_row(), fitting)

  spec first_rows = @rows
  var left = @credits[at].amount - fitting
  while left > 0 {
    invariant @is_for_same(old self) and @rows[at].sum() + left == @credits[at].amount and left >= 0
    invariant every other in 0..@credits.size {
      other == at or @rows[other].sum() == (old @rows)[other].sum()
    }

    invariant if fitting == @credits[at].amount { left == 0 and @rows == first_rows }

    chain = @shortest_chain(at) else return false
    left -= @shift_along(chain, left)
  }

  true
}

// Has each row take over the same amount from the next, and returns that amount. The chain has to
// be a shortest one, or an early step could use up the room of a later one.
fn Ledger.shift_along(edit self, chain: [Int], most: Cents) -> Cents {
  require chain.size >= 2, chain[chain.size - 1] == @credits.size
  claim @is_for_same(old self) and result <= most
  claim every row in 0..@credits.size {
    @rows[row].sum() == (old @rows)[row].sum() + if row == chain[0] { result } else { 0 }
  }

  var amount = most
  for step in 1..chain.size {
    amount = min(amount, @room(chain[step - 1], chain[step]).sum())
  }

  for step in 1..chain.size {
    invariant @is_for_same(old self)
    invariant every row in 0..@credits.size {
      @rows[row].sum()
        == (old @rows)[row].sum()
          + (if row == chain[0] { amount } else { 0 })
          - (if row == chain[step - 1] { amount } else { 0 })
    }

    @shift(chain[step - 1], chain[step], amount)
  }

  amount
}

// Returns the fewest rows that lead from `first` to what's owed, where each can take over some of
// the next one's shares. Later rows are tried first, so a payment gives way before a discount.
fn Ledger.shortest_chain(self, first: Int) -> List<Int>? {
  require 0 <= first < @credits.size
  claim if result is some(chain) {
    chain.size >= 2 and chain[0] == first and chain[chain.size - 1] == @credits.size
  }

  claim if result is none { @is_stuck(first) }

  var reached: List<Int> = [first], done = 0
  var chains = List.filled(@rows.size, List<Int>())  // The one to each row that's been reached.
  chains[first] = [first]

  // Each of the goods is only searched once for the discounts, and once for the payments.
  var for_discounts = List.filled(@goods.size, false), for_payments = copy for_discounts
  while done < reached.size {
    invariant every row in reached { 0 <= row < @credits.size }
    invariant every row, chain in chains {
      reached.has(row) == (chain.size > 0) and (chain.size == 0 or chain[0] == first)
    }

    invariant @has_givers(reached, true, for_discounts)
      and @has_givers(reached, false, for_payments)

    taker = reached[done]
    is_discount = taker < @discount_count
    fresh = if is_discount {
      mark(edit for_discounts, @covers[taker])
    } else {
      mark(edit for_payments, @covers[taker])
    }

    for giver in reverse 0..@rows.size {
      invariant every row in reached { 0 <= row < @credits.size }
      invariant every row, chain in chains {
        reached.has(row) == (chain.size > 0) and (chain.size == 0 or chain[0] == first)
      }

      invariant every row in giver..@rows.size {
        reached.has(row) or every i in fresh { @room_on(is_discount, row, i) == 0 }
      }

      if not chains[giver].is_empty() or fresh.all(i => @room_on(is_discount, giver, i) == 0) {
        continue
      }

      if giver == @owed_row() { return chains[taker] + [giver] }
      chains[giver] = chains[taker] + [giver]
      reached.push(giver)
    }

    done += 1
  }

  prove @is_closed(reached)
  none
}

// Marks the wanted positions, and returns those that weren't marked already.
fn mark(edit is_marked: List<Bool>, is_wanted: [Bool]) -> List<Int> {
  require is_marked.size == is_wanted.size
  claim is_marked.size == is_wanted.size and every i in result { 0 <= i < is_wanted.size }
  claim every i, was_marked in old is_marked {
    is_marked[i] == (was_marked or is_wanted[i]) and (is_marked[i] == was_marked or result.has(i))
  }

  var fresh = List<Int>()
  for i in 0..is_wanted.size {
    if is_wanted[i] and not is_marked[i] {
      is_marked[i] = true
      fresh.push(i)
    }
  }

  fresh
}

// Returns how much of `giver`'s share of each of the goods `taker` could take over.
fn Ledger.room(self, taker: Int, giver: Int) -> List<Cents> {
  require 0 <= taker < @credits.size, 0 <= giver < @rows.size

  covers = @covers[taker]
  is_discount = taker < @discount_count
  List.filled_by(@goods.size, i => if covers[i] { @room_on(is_discount, giver, i) } else { 0 })
}

// A discount can't go toward tax, so unless it replaces another, the net price limits it too.
fn Ledger.room_on(self, is_discount: Bool, giver: Int, i: Int) -> Cents {
  share = @rows[giver][i]
  if is_discount and giver >= @discount_count { min(share, @net_prices[i]) } else { share }
}

// Has `taker` take over `amount` of `giver`'s shares, in proportion to the room on each.
fn Ledger.shift(edit self, taker: Int, giver: Int, amount: Cents) {
  require 0 <= taker < @credits.size, 0 <= giver < @rows.size, taker != giver
  claim @is_for_same(old self)
  claim every row in 0..@rows.size {
    row == taker or row == giver or @rows[row] == (old @rows)[row]
  }

  claim @rows[taker].sum() == (old @rows)[taker].sum() + amount
  claim @rows[giver].sum() == (old @rows)[giver].sum() - amount
  claim if (old @rows)[taker].sum() == 0 {
    money.is_division(@rows[taker], amount, (old self).room(taker, giver))
  }

  var room = @room(taker, giver)
  shares = money.draw(edit room, amount)
  spec before = @rows
  money.withdraw(edit @rows[giver], shares)
  spec between = @rows
  money.deposit(edit @rows[taker], shares)
  proof one_row_changed(before, between, giver, @discount_count)
  proof one_row_changed(between, @rows, taker, @discount_count)
  if giver < @discount_count { money.deposit(edit @net_prices, shares) }
  if taker < @discount_count { money.withdraw(edit @net_prices, shares) }
}

// ## Terms for the claims above

spec fn Ledger.is_for_same(self, other: Ledger) -> Bool {
  @goods == other.goods
    and identical(@credits, other.credits)
    and @discount_count == other.discount_count
}

// Whether `first` is in a group of credits that have no room anywhere but in each other's shares.
spec fn Ledger.is_stuck(self, first: Int) -> Bool {
  any group: List<Int> { @is_closed(group) and group.has(first) }
}

spec fn Ledger.is_closed(self, group: [Int]) -> Bool {
  every taker in group {
    0 <= taker < @credits.size and @has_givers(group, taker < @discount_count, @covers[taker])
  }
}

// Whether `group` has every row where a discount, or else a payment, has room on the chosen goods.
spec fn Ledger.has_givers(self, group: [Int], is_discount: Bool, is_chosen: [Bool]) -> Bool {
  is_chosen.size == @goods.size and every giver in 0..@rows.size {
    every i in 0..@goods.size {
      group.has(giver) or not is_chosen[i] or @room_on(is_discount, giver, i) == 0
    }
  }
}
