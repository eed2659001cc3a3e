// Places discounts and payments one at a time, and moves earlier shares aside when one doesn't fit.
// That's a maximum flow by shortest augmenting paths, so the work doesn't grow with the amounts.
// The graph library's flows are of no use here, as their capacities have only 32 bits.
part of pricing

// `rows` has the shares of each credit, and then a last row for what's still owed, tax included.
type Ledger {
  goods: List<Goods>,
  credits: List<Credit>,  // The discounts, and then the payments.
  discount_count: Int,
  covers: List<List<Bool>>,  // Each credit's goods again, in a form that's quicker to search.
  rows: List<List<Cents>>,
  net_prices: List<Cents>,  // Each price, less its discounts so far.
}

fn Ledger.new(goods: [Goods], discounts: [Credit], payments: [Credit]) -> Ledger {
  credits = discounts + payments
  covers = credits.map(credit => List.filled_by(goods.size, i => credit.covers.has(i)))
  var rows = List<List<Cents>>()
  rows.grow_by(credits.size, List.filled(goods.size, 0))
  rows.push(goods.map(each => each.quantity * each.unit_price + each.tax))
  Ledger {
    goods,
    credits,
    discount_count: discounts.size,
    covers,
    rows,
    net_prices: goods.map(each => each.quantity * each.unit_price),
  }
}

fn Ledger.owed_row(self) -> Int { @credits.size }

// Shares out the credit at `at`. Returns false if it can't be placed beside the earlier ones.
fn Ledger.place(edit self, at: Int) -> Bool {
  fitting = min(@credits[at].amount, @room(at, @owed_row()).sum())
  @shift(at, @owed_row(), fitting)

  var left = @credits[at].amount - fitting
  while left > 0 {
    chain = @shortest_chain(at) else return false
    var amount = left
    for step in 1..chain.size {
      amount = min(amount, @room(chain[step - 1], chain[step]).sum())
    }

    for step in 1..chain.size { @shift(chain[step - 1], chain[step], amount) }
    left -= amount
  }

  true
}

// Returns the fewest rows that lead from `first` to what's owed, where each can take over some of
// the next one's shares. Later rows are tried first, so a payment gives way before a discount.
fn Ledger.shortest_chain(self, first: Int) -> List<Int>? {
  var chains: List<List<Int>> = [[first]], done = 0
  var is_reached = List.filled_by(@rows.size, at => at == first)

  // Each of the goods is only searched once for the discounts, and once for the payments.
  var is_searched = List.filled(2, List.filled(@goods.size, false))
  while done < chains.size {
    chain = chains[done]
    taker = chain[chain.size - 1]
    kind = if taker < @discount_count { 0 } else { 1 }
    var fresh = List<Int>()
    for i in 0..@goods.size {
      if @covers[taker][i] and not is_searched[kind][i] {
        is_searched[kind][i] = true
        fresh.push(i)
      }
    }

    for giver in reverse 0..@rows.size {
      if is_reached[giver] or fresh.all(i => @room_on(taker, giver, i) == 0) { continue }
      if giver == @owed_row() { return chain + [giver] }
      is_reached[giver] = true
      chains.push(chain + [giver])
    }

    done += 1
  }

  none
}

// Returns how much of `giver`'s share of each of the goods `taker` could take over.
fn Ledger.room(self, taker: Int, giver: Int) -> List<Cents> {
  List.filled_by(@goods.size, i => if @covers[taker][i] { @room_on(taker, giver, i) } else { 0 })
}

// A discount can't go toward tax, so unless it replaces another, the net price limits it too.
fn Ledger.room_on(self, taker: Int, giver: Int, i: Int) -> Cents {
  share = @rows[giver][i]
  if taker < @discount_count <= giver { min(share, @net_prices[i]) } else { share }
}

// Has `taker` take over `amount` of `giver`'s shares, in proportion to the room on each.
fn Ledger.shift(edit self, taker: Int, giver: Int, amount: Cents) {
  var room = @room(taker, giver)
  shares = money.draw(edit room, amount)
  money.withdraw(edit @rows[giver], shares)
  money.deposit(edit @rows[taker], shares)
  if giver < @discount_count { money.deposit(edit @net_prices, shares) }
  if taker < @discount_count { money.withdraw(edit @net_prices, shares) }
}
