// Moves goods from one order to another. Every split, move and combination goes through here.
import error
import server/db { Tx }
import ./access { Agent }
import ./addresses { Address }
import ./asked_lines { AskedLine }
import ./history
import ./holdings { Holding }
import ./lines { Line }
import ./orders { Order }
import ./plans

// These keep an order and a purchase small enough to show in one reply.
const max_order_lines = 1000
const max_purchase_lines = 2000

// Moves goods into a new order, which may have any address, and returns that.
pub fn split_off(
  edit tx: Tx,
  agent: Agent,
  from: Order,
  address: Address,
  asked: [AskedLine],
) -> Order {
  from.check_open()
  to = orders.open_beside(edit tx, agent.viewer, from, address)
  transfer(edit tx, agent, from, to, asked)
  to
}

// Moves goods into an order that's there already. That's combining, so the two have to agree.
pub fn join(edit tx: Tx, agent: Agent, from: Order, to: Order, asked: [AskedLine]) {
  from.check_open()
  to.check_open()
  error.check(from.id != to.id, "those are the same order", code: "same_order")
  from.check_combines_with(to)
  transfer(edit tx, agent, from, to, asked)
}

fn transfer(edit tx: Tx, agent: Agent, from: Order, to: Order, asked: [AskedLine]) {
  there = lines.in_order(edit tx, agent.viewer, to.id)
  held = lines.in_order(edit tx, agent.viewer, from.id)
  leaving = departures(held, asked, :move)
  added = leaving.count(((line, _)) => lines.unlocked_twin(there, line) is none)
  if there.size + added > max_order_lines {
    fail error.conflict(
      "an order can have at most {max_order_lines} lines",
      code: "order_too_large",
    )
  }

  for (line, units) in leaving {
    lines.move(edit tx, agent.viewer, line, units, to.id, lines.unlocked_twin(there, line))
    history.add(edit tx, agent.viewer, line, units, from, :order(to.number))
  }

  purchase_ids = leaving.map(((line, _)) => line.purchase_id)
  if lines.most_in_a_purchase(edit tx, agent.viewer, purchase_ids) > max_purchase_lines {
    fail error.conflict(
      "a purchase can be divided into at most {max_purchase_lines} lines",
      code: "purchase_too_divided",
    )
  }

  if takes_everything(held, leaving) { orders.close(edit tx, agent.viewer, from, :emptied) }
}

pub fn takes_everything(held: [Line], leaving: [(Line, Int)]) -> Bool {
  leaving.sum(((_, units)) => units) == held.sum(line => line.portion.quantity)
}

// Returns each line that loses units, and how many. `held` has all of one order's lines.
pub fn departures(held: [Line], asked: [AskedLine], purpose: plans.Purpose) -> List<(Line, Int)> {
  claim if succeeds {
    every each in result { held.has(each.0) and each.0.picker_id is none }
  }

  asked_units = asked_lines.units_by_line(held, asked)
  groups = holdings.lines_by_item(held)
  counted = groups.map(same => {
    Holding { ..Holding(same), asked: same.sum(line => asked_units.get(line.id) else 0) }
  })

  going = plans.plan(counted, purpose) catch plans.Refusal(refusal) { fail refused(refusal) }

  var leaving = List<(Line, Int)>()
  for at, same in groups {
    if going[at] == 0 { continue }

    // An order has at most one unlocked line of an item, so that has all the units that can go.
    line = same.first_where(line => not line.is_locked()) else panic("a plan spares locked units")
    leaving.push((line, going[at]))
  }

  leaving
}

fn refused(refusal: plans.Refusal) -> error.Error {
  reason: error.Sentence = match refusal {
    :line_locked => "a gift or part of a bundle would have to go too, and it's being picked"
    :splits_bundle => "those quantities aren't a whole number of bundles"
    :gift_stays_with_items => "a gift only moves with its qualifying items"
  }

  error.conflict(reason, code: "{refusal}")
}
