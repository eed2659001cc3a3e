// Agents and pickers do things at random. After each step, what the replies show is checked against
// the rules in NOTES.md and README.md. Nothing here calls the service's own code.
import json { Json }
import keys
import server/scenarios { Reply }
import ./bodies { cancel_everything }
import ./samples { camera_order, elsewhere, home }
import ./scenes { Team, test_keys, with_cameras }

with scenarios, Keys, keys.KeyChecks = test_keys()

// Each is taken modulo the number of choices.
type Choice = Int where 0 <= it < 12

type Step =
  | split(Choice, Choice, Choice, Bool)
  | move(Choice, Choice, Choice, Choice)
  | combine(Choice, Choice)
  | cancel(Choice, Choice, Choice)
  | cancel_order(Choice)
  | lock(Choice, Choice)
  | unlock(Choice, Choice)
  | pick_and_ship(Choice)
  | ship_picked(Choice)

data Discount is Json { code: Text, amount: Int }
data Payment is Json { reference: Text, amount: Int }

data Line is Json {
  id: Int,
  purchase: Text,
  item: Text,
  quantity: Int,
  unit_price: Int,
  is_locked: Bool,
  totals: Totals,
  discounts: List<Discount>,
  payments: List<Payment>,
}

data Totals is Json { tax: Int }
data Address is Json { city: Text }
data Order is Json { number: Text, status: Text, address: Address, lines: List<Line> }

data Cancelled is Json {
  purchase: Text,
  item: Text,
  quantity: Int,
  totals: Totals,
  discounts: List<Discount>,
  payments: List<Payment>,
}

data Refund is Json { purchase: Text, payment: Text, currency: Text, amount: Int, status: Text }
data Cancellation is Json { cancelled: List<Cancelled>, refunds: List<Refund> }

fn all_orders(team: Team) -> List<Order> {
  listed = team.agent.get("/orders")
  List.filled_by(listed.int_at("items.size"), at => {
    json.decode<Order>(team.agent.get("/orders/{listed.text_at("items.{at}.number")}").body)
  })
}

// Adds up every quantity and amount, for each item of each purchase.
fn ledger(orders: [Order], gone: [Cancelled] = []) -> Map<Text, Int> {
  held = orders.flat_map(order => order.lines).map(line => {
    Line { purchase, item, quantity, totals, discounts, payments, .. } = line
    Cancelled { purchase, item, quantity, totals, discounts, payments }
  })

  var sums = Map<Text, Int>()
  for line in held + gone {
    item = "{line.purchase} {line.item}"
    sums.get_or_insert("{item} units", 0) += line.quantity
    sums.get_or_insert("{item} tax", 0) += line.totals.tax
    for each in line.discounts { sums.get_or_insert("{item} {each.code}", 0) += each.amount }
    for each in line.payments {
      sums.get_or_insert("{item} {each.reference}", 0) += each.amount
    }
  }

  sums
}

fn Order.units(self, purchase: Str, item: Str) -> Int {
  @lines.filter(line => line.purchase == purchase and line.item == item).sum(line => line.quantity)
}

fn Order.expect_sound(self) {
  expect (@status is "emptied" | "cancelled") == @lines.is_empty()
  expect @status != "shipped" or @lines.all(line => line.is_locked)
  for line in @lines {
    net = line.quantity * line.unit_price - line.discounts.sum(each => each.amount)
    expect net >= 0 and line.payments.sum(each => each.amount) == net + line.totals.tax
  }

  expect @keeps_goods_together()
}

fn Order.keeps_goods_together(self) -> Bool {
  ["1001", "1002"].all(purchase => {
    @units(purchase, "battery") == 2 * @units(purchase, "camera")
      and (@units(purchase, "album") == 0 or @units(purchase, "film") > 0)
  })
}

// Returns the order as it would be with just its locked lines, and with just the others.
fn Order.picked_and_rest(self) -> (Order, Order) {
  (
    Order { ..copy self, lines: @lines.filter(line => line.is_locked) },
    Order { ..copy self, lines: @lines.filter(line => not line.is_locked) },
  )
}

fn expect_fair_change(before: [Order], after: [Order], step: Step, gone: [Cancelled]) {
  expect ledger(after, gone) == ledger(before)
  for order in after { order.expect_sound() }
  for at, was in before {
    now = after[at]
    expect was.status == "open" or now == was
    if was.status == "open" and now.lines.is_empty() {
      expect now.status == if gone.is_empty() { "emptied" } else { "cancelled" }
    }

    for line in was.lines {
      expect not line.is_locked or step is :unlock(_, _) or now.lines.has(line)
    }

    // An order that gains goods has the address of any that loses some.
    if unit_count(now) <= unit_count(was) { continue }
    for i, other in before {
      expect unit_count(after[i]) >= unit_count(other) or other.address == now.address
    }
  }
}

fn unit_count(order: Order) -> Int { order.lines.sum(line => line.quantity) }

// Some units of one item, and the purchase that they're from.
data Goods { purchase: Text, item: Text, units: Int }

// Returns what should leave when these units of a line are asked for, or none if that's refused.
fn Order.should_go(self, line: Line, units: Int) -> List<Goods>? {
  purchase = line.purchase
  going: List<(Str, Int)> = match line.item {
    "camera" => [("camera", units), ("battery", 2 * units)]
    "battery" if units % 2 == 0 => [("camera", units / 2), ("battery", units)]
    "film" if 2 * units > @units(purchase, "film") => [
      ("film", units),
      ("album", @units(purchase, "album")),
    ]
    "film" | "strap" => [(line.item[..], units)]
    else => return none
  }

  (_, unlocked) = @picked_and_rest()
  if line.is_locked or going.any(((item, n)) => n > unlocked.units(purchase, item)) { return none }
  going.map(((item, n)) => Goods { purchase, item, units: n })
}

// Returns none if any of it is locked.
fn Order.everything(self) -> List<Goods>? {
  if @lines.any(line => line.is_locked) { return none }
  @lines.map(line => Goods { purchase: line.purchase, item: line.item, units: line.quantity })
}

fn Order.can_join(self, other: Order) -> Bool {
  @status == "open"
    and other.status == "open"
    and @number != other.number
    and @address == other.address
}

// Returns where a step should take goods from and to, and which, or none if it should move nothing.
// Cancelled goods go to no order.
fn expected_move(orders: [Order], step: Step) -> (Int, Int?, List<Goods>)? {
  match step {
    :split(from, at, units, _) => {
      (_, line) = try choose(orders, from, at)
      going = try orders[from % orders.size].should_go(line, 1 + units % line.quantity)
      (from % orders.size, orders.size, going)
    }
    :move(from, at, units, to) => {
      if not orders[from % orders.size].can_join(orders[to % orders.size]) { return none }
      (source, _, going) = try expected_move(orders, :split(from, at, units, false))
      (source, to % orders.size, going)
    }
    :combine(from, into) => {
      order = orders[from % orders.size]
      if not order.can_join(orders[into % orders.size]) { return none }
      (from % orders.size, into % orders.size, try order.everything())
    }
    :cancel(from, at, units) => {
      (_, line) = try choose(orders, from, at)
      if line.item == "album" and not line.is_locked {
        return (
          from % orders.size,
          none,
          [Goods { purchase: line.purchase, item: "album", units: 1 }],
        )
      }

      (source, _, going) = try expected_move(orders, :split(from, at, units, false))
      (source, none, going)
    }
    :cancel_order(from) => {
      order = orders[from % orders.size]
      if order.status != "open" { return none }
      (from % orders.size, none, try order.everything())
    }
    :ship_picked(from) => {
      (picked, rest) = orders[from % orders.size].picked_and_rest()
      if picked.status != "open" or picked.lines.is_empty() { return none }
      if not picked.keeps_goods_together() or not rest.keeps_goods_together() { return none }
      (from % orders.size, orders.size, try rest.everything())
    }
    else => none
  }
}

// Counts each order's units of each item.
fn placement(orders: [Order]) -> Map<(Int, Text, Text), Int> {
  var units = Map<(Int, Text, Text), Int>()
  for at, order in orders {
    for line in order.lines {
      units.get_or_insert((at, copy line.purchase, copy line.item), 0) += line.quantity
    }
  }

  units
}

// A fair move has to be accepted, and has to take just what it should.
fn expect_exact_move(before: [Order], after: [Order], step: Step, reply: Reply) {
  var expected = placement(before)
  if expected_move(before, step) is some((from, to, going)) {
    expect reply.status() < 400
    for Goods { purchase, item, units } in going {
      expected.get_or_insert((from, copy purchase, copy item), 0) -= units
      if to is some(at) {
        expected.get_or_insert((at, copy purchase, copy item), 0) += units
      }
    }

    expected.retain((_, units) => units != 0)
  } else {
    expect reply.status() >= 400 or step is :lock(_, _) | :unlock(_, _) | :pick_and_ship(_)
  }

  expect placement(after) == expected
}

// Every line keeps its id and its money, and there's only a new order if something wasn't picked.
fn expect_shipment(before: [Order], after: [Order], at: Int) {
  (picked, rest) = before[at].picked_and_rest()
  expect after[at] == Order { ..picked, status: "shipped" }
  expect after.size == before.size + if rest.lines.is_empty() { 0 } else { 1 }
  if after.get(before.size) is some(new) { expect new == Order { ..rest, number: new.number } }
}

// Returns the step's last reply, or none if the order that it chose has no lines.
fn take_step(team: Team, orders: [Order], step: Step) -> Reply? {
  match step {
    :split(from, at, units, is_elsewhere) => {
      (number, line) = try choose(orders, from, at)
      address = if is_elsewhere { elsewhere } else { home }
      team.agent.post("/orders/{number}/split", bodies.split_to([some_of(line, units)], address))
    }
    :move(from, at, units, to) => {
      (number, line) = try choose(orders, from, at)
      body = bodies.move([some_of(line, units)], orders[to % orders.size].number)
      team.agent.post("/orders/{number}/move", body)
    }
    :combine(from, into) =>
      team.combine(orders[from % orders.size].number, orders[into % orders.size].number)
    :cancel(from, at, units) => {
      (number, line) = try choose(orders, from, at)
      preview_and_cancel(team, number, bodies.cancel([some_of(line, units)]))
    }
    :cancel_order(from) =>
      preview_and_cancel(team, orders[from % orders.size].number, cancel_everything)
    :lock(from, at) => {
      (number, line) = try choose(orders, from, at)
      team.picker.post("/orders/{number}/lines/{line.id}/lock", "")
    }
    :unlock(from, at) => {
      (number, line) = try choose(orders, from, at)
      team.picker.delete("/orders/{number}/lines/{line.id}/lock")
    }
    :pick_and_ship(from) => {
      order = orders[from % orders.size]
      for line in order.lines {
        _ = team.picker.post("/orders/{order.number}/lines/{line.id}/lock", "")
      }

      team.picker.post("/orders/{order.number}/ship", "")
    }
    :ship_picked(from) => team.ship_picked(orders[from % orders.size].number)
  }
}

fn preview_and_cancel(team: Team, number: Str, body: Str) -> Reply {
  preview = team.agent.post("/orders/{number}/cancel/preview", body)
  reply = team.agent.post("/orders/{number}/cancel", body)
  expect preview.status() == reply.status()
  if reply.status() == 200 {
    expect json.decode<Cancellation>(preview.body) == json.decode<Cancellation>(reply.body)
  } else {
    expect preview.body == reply.body
  }

  reply
}

// The purchases' payments, oldest first.
const all_payments: List<(Text, Text)> = [
  ("1001", "gift-card"),
  ("1001", "visa"),
  ("1002", "gift-card"),
  ("1002", "amex"),
]

fn expected_refunds(gone: [Cancelled]) -> List<Refund> {
  all_payments
    .map(((purchase, payment)) => {
      shares = gone.filter(each => each.purchase == purchase).flat_map(each => each.payments)
      amount = shares.filter(share => share.reference == payment).sum(share => share.amount)
      Refund { purchase, payment, currency: "GBP", amount, status: "due" }
    })
    .filter(refund => refund.amount > 0)
}

fn choose(orders: [Order], from: Choice, at: Choice) -> (Text, Line)? {
  order = orders[from % orders.size]
  if order.lines.is_empty() { return none }
  (copy order.number, copy order.lines[at % order.lines.size])
}

fn some_of(line: Line, units: Choice) -> Text { bodies.units(line.id, 1 + units % line.quantity) }

type Walk = List<Step> where it.size <= 20

test "no sequence of steps breaks a rule" (walk: Walk) {
  set_time_limit(5m)
  with_cameras(team => {
    team.record(camera_order("1002").replace("visa", "amex"))
    var before = all_orders(team), all_gone = List<Cancelled>(), all_refunds = List<Refund>()
    for step in walk {
      reply = take_step(team, before, step) else continue
      after = all_orders(team)
      expect reply.status() is 200 | 201 | 204 | 409 or reply.text_at("code") == "same_order"
      expect reply.status() < 400 or after == before
      var gone = List<Cancelled>()
      if step is :cancel(_, _, _) | :cancel_order(_) and reply.status() == 200 {
        Cancellation { cancelled, refunds } = json.decode<Cancellation>(reply.body)
        expect refunds == expected_refunds(cancelled)
        all_refunds += refunds
        all_gone += cancelled
        gone = cancelled
      }

      expect_fair_change(before, after, step, gone)
      expect_exact_move(before, after, step, reply)
      if step is :ship_picked(from) and reply.status() == 200 {
        expect_shipment(before, after, from % before.size)
      }

      before = after
    }

    expect json.decode<List<Refund>>(team.shop.get("/refunds").json_at("items")) == all_refunds

    // The original numbers lead to every line, and to all that was cancelled.
    for purchase in ["1001", "1002"] {
      shown = team.agent.get("/purchases/{purchase}")
      for at in 0..5 {
        var found = Map<Text, Int>(), expected = Map<Text, Int>()
        for i in 0..shown.int_at("items.{at}.lines.size") {
          line = "items.{at}.lines.{i}"
          found.get_or_insert(shown.text_at("{line}.order"), 0) += shown.int_at("{line}.quantity")
        }

        for order in before {
          units = order.units(purchase, shown.text_at("items.{at}.key"))
          if units > 0 { expected[order.number] = units }
        }

        expect found == expected
        same = all_gone.filter(each => {
          each.purchase == purchase and each.item == shown.text_at("items.{at}.key")
        })

        if same.is_empty() {
          expect not shown.json_at("items.{at}").contains("cancelled")
        } else {
          expect shown.int_at("items.{at}.cancelled.quantity") == same.sum(each => each.quantity)
        }
      }

      expect shown.int_at("totals.paid") == 48881
      expect shown.int_at("refund_due")
        == all_refunds.filter(refund => refund.purchase == purchase).sum(refund => refund.amount)
    }
  })
}

test "after any steps, cancelling all that's left brings each payment back in full" (walk: Walk) {
  set_time_limit(5m)
  with_cameras(team => {
    team.record(camera_order("1002").replace("visa", "amex"))
    for step in walk {
      if step is :pick_and_ship(_) | :ship_picked(_) { continue }
      _ = take_step(team, all_orders(team), step)
    }

    for order in all_orders(team).filter(each => each.status == "open") {
      for line in order.lines.filter(each => each.is_locked) {
        expect team.picker.delete("/orders/{order.number}/lines/{line.id}/lock").status() == 204
      }

      expect preview_and_cancel(team, order.number, cancel_everything).status() == 200
    }

    refunds = json.decode<List<Refund>>(team.shop.get("/refunds").json_at("items"))
    returned = all_payments.map(((purchase, payment)) => {
      refunds
        .filter(each => each.purchase == purchase and each.payment == payment)
        .sum(each => each.amount)
    })

    expect returned == [5000, 43881, 5000, 43881]
  })
}
