// Agents and pickers do things at random. After each step, what the replies show is checked against
// the rules in NOTES.md. Nothing here calls the service's own code.
import json { Json }
import keys
import server/scenarios { Reply }
import ./samples { camera_order, elsewhere, home }
import ./scenes { Team, test_keys, with_order }

with scenarios, Keys, keys.KeyChecks = test_keys()

// Each is taken modulo the number of choices.
type Choice = Int where 0 <= it < 12

type Step =
  | split(Choice, Choice, Choice, Bool)
  | move(Choice, Choice, Choice, Choice)
  | combine(Choice, Choice)
  | lock(Choice, Choice)
  | unlock(Choice, Choice)
  | pick_and_ship(Choice)

data Discount is Json { code: Text, amount: Int }
data Payment is Json { reference: Text, amount: Int }

data Line is Json {
  id: Int,
  purchase: Text,
  item: Text,
  quantity: Int,
  unit_price: Int,
  is_locked: Bool,
  totals: Totals,
  discounts: List<Discount>,
  payments: List<Payment>,
}

data Totals is Json { tax: Int }
data Address is Json { city: Text }
data Order is Json { number: Text, status: Text, address: Address, lines: List<Line> }

fn all_orders(team: Team) -> List<Order> {
  listed = team.agent.get("/orders")
  List.filled_by(listed.int_at("items.size"), at => {
    json.decode<Order>(team.agent.get("/orders/{listed.text_at("items.{at}.number")}").body)
  })
}

// Adds up every quantity and amount, for each item of each purchase.
fn ledger(orders: [Order]) -> Map<Text, Int> {
  var sums = Map<Text, Int>()
  for line in orders.flat_map(order => order.lines) {
    item = "{line.purchase} {line.item}"
    sums.get_or_insert("{item} units", 0) += line.quantity
    sums.get_or_insert("{item} tax", 0) += line.totals.tax
    for each in line.discounts { sums.get_or_insert("{item} {each.code}", 0) += each.amount }
    for each in line.payments {
      sums.get_or_insert("{item} {each.reference}", 0) += each.amount
    }
  }

  sums
}

fn Order.units(self, purchase: Str, item: Str) -> Int {
  @lines.filter(line => line.purchase == purchase and line.item == item).sum(line => line.quantity)
}

fn Order.expect_sound(self) {
  expect (@status == "emptied") == @lines.is_empty()
  for line in @lines {
    net = line.quantity * line.unit_price - line.discounts.sum(each => each.amount)
    expect net >= 0 and line.payments.sum(each => each.amount) == net + line.totals.tax
  }

  for purchase in ["1001", "1002"] {
    expect @units(purchase, "battery") == 2 * @units(purchase, "camera")
    expect @units(purchase, "album") == 0 or @units(purchase, "film") > 0
  }
}

fn expect_fair_change(before: [Order], after: [Order], step: Step) {
  expect ledger(after) == ledger(before)
  for order in after { order.expect_sound() }
  for at, was in before {
    now = after[at]
    expect was.status == "open" or now == was
    for line in was.lines {
      expect not line.is_locked or step is :unlock(_, _) or now.lines.has(line)
    }

    // An order that gains goods has the address of any that loses some.
    if unit_count(now) <= unit_count(was) { continue }
    for i, other in before {
      expect unit_count(after[i]) >= unit_count(other) or other.address == now.address
    }
  }
}

fn unit_count(order: Order) -> Int { order.lines.sum(line => line.quantity) }

// Returns the step's last reply, or none if the order that it chose has no lines.
fn take_step(team: Team, orders: [Order], step: Step) -> Reply? {
  match step {
    :split(from, at, units, is_elsewhere) => {
      (number, line) = try choose(orders, from, at)
      address = if is_elsewhere { elsewhere } else { home }
      team.agent.post("/orders/{number}/split", "\{{picks(line, units)},\"address\":{address}}")
    }
    :move(from, at, units, to) => {
      (number, line) = try choose(orders, from, at)
      body = "\{{picks(line, units)},\"to\":\"{orders[to % orders.size].number}\"}"
      team.agent.post("/orders/{number}/move", body)
    }
    :combine(from, into) =>
      team.combine(orders[from % orders.size].number, orders[into % orders.size].number)
    :lock(from, at) => {
      (number, line) = try choose(orders, from, at)
      team.picker.post("/orders/{number}/lines/{line.id}/lock", "")
    }
    :unlock(from, at) => {
      (number, line) = try choose(orders, from, at)
      team.picker.delete("/orders/{number}/lines/{line.id}/lock")
    }
    :pick_and_ship(from) => {
      order = orders[from % orders.size]
      for line in order.lines {
        _ = team.picker.post("/orders/{order.number}/lines/{line.id}/lock", "")
      }

      team.picker.post("/orders/{order.number}/ship", "")
    }
  }
}

fn choose(orders: [Order], from: Choice, at: Choice) -> (Text, Line)? {
  order = orders[from % orders.size]
  if order.lines.is_empty() { return none }
  (copy order.number, copy order.lines[at % order.lines.size])
}

fn picks(line: Line, units: Choice) -> Text {
  "\"lines\":[\{\"line\":{line.id},\"quantity\":{1 + units % line.quantity}}]"
}

type Walk = List<Step> where it.size <= 20

test "no sequence of steps breaks a rule" (walk: Walk) {
  set_time_limit(5m)
  with_order(team => {
    team.record(camera_order("1002").replace("visa", "amex"))
    var before = all_orders(team)
    for step in walk {
      reply = take_step(team, before, step) else continue
      after = all_orders(team)
      expect reply.status() is 200 | 201 | 204 | 409 or reply.text_at("code") == "same_order"
      expect reply.status() < 400 or after == before
      expect_fair_change(before, after, step)
      before = after
    }

    // The original numbers lead to every line.
    for purchase in ["1001", "1002"] {
      shown = team.agent.get("/purchases/{purchase}")
      for at in 0..5 {
        var found = Map<Text, Int>(), expected = Map<Text, Int>()
        for i in 0..shown.int_at("items.{at}.lines.size") {
          line = "items.{at}.lines.{i}"
          found.get_or_insert(shown.text_at("{line}.order"), 0) += shown.int_at("{line}.quantity")
        }

        for order in before {
          units = order.units(purchase, shown.text_at("items.{at}.key"))
          if units > 0 { expected[order.number] = units }
        }

        expect found == expected
      }
    }
  })
}
