// Moves goods from one order to another. An agent's splits, moves and combinations all go through
// here.
import error
import server/db { Tx }
import ./access { Agent }
import ./addresses { Address }
import ./asked_lines { AskedLine }
import ./departures
import ./history
import ./lines
import ./orders { Order }

// These keep an order and a purchase small enough to show in one reply.
const max_order_lines = 1000
const max_purchase_lines = 2000

// Moves goods into a new order, which may have any address, and returns that.
pub fn split_off(
  edit tx: Tx,
  agent: Agent,
  from: Order,
  address: Address,
  asked: [AskedLine],
) -> Order {
  from.check_open()
  to = orders.open_beside(edit tx, agent.viewer, from, address)
  transfer(edit tx, agent, from, to, asked)
  to
}

// Moves goods into an order that's there already. That's combining, so the two have to agree.
pub fn join(edit tx: Tx, agent: Agent, from: Order, to: Order, asked: [AskedLine]) {
  from.check_open()
  to.check_open()
  error.check(from.id != to.id, "those are the same order", code: "same_order")
  from.check_combines_with(to)
  transfer(edit tx, agent, from, to, asked)
}

fn transfer(edit tx: Tx, agent: Agent, from: Order, to: Order, asked: [AskedLine]) {
  there = lines.in_order(edit tx, agent.viewer, to.id)
  held = lines.in_order(edit tx, agent.viewer, from.id)
  leaving = departures.planned(held, asked, :move)
  added = leaving.count(each => lines.unlocked_twin(there, each.line) is none)
  if there.size + added > max_order_lines {
    fail error.conflict(
      "an order can have at most {max_order_lines} lines",
      code: "order_too_large",
    )
  }

  for departure in leaving {
    lines.move(edit tx, agent.viewer, departure, to.id, lines.unlocked_twin(there, departure.line))
    history.add(edit tx, agent.viewer, departure, from, :order(to.number))
  }

  purchase_ids = leaving.map(each => each.line.purchase_id)
  if lines.most_in_a_purchase(edit tx, agent.viewer, purchase_ids) > max_purchase_lines {
    fail error.conflict(
      "a purchase can be divided into at most {max_purchase_lines} lines",
      code: "purchase_too_divided",
    )
  }

  if departures.takes_everything(held, leaving) {
    orders.close(edit tx, agent.viewer, from, :emptied)
  }
}
