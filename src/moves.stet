// The routes by which support agents rearrange orders.
import json { Json }
import server/db { Tx }
import server/http { Created, Noted }
import server/verbs { Verbs }
import ./access { Agent }
import ./addresses { Address }
import ./orders { Order, OrderView }
import ./transfers { Pick }

pub fn add_routes(edit router: http.Router<Text>) {
  router.change_then("POST /orders/:number/split", split, show_created)
}

type Picks = List<Pick> where not it.is_empty(), "can't be empty"

// With no address, the new order goes to the same one.
data Split is Json { lines: Picks, address: Address? }

fn split(agent: Agent, edit tx: Tx, number: Str, wanted: Split) -> Noted<(), Numbers> {
  from = orders.find(edit tx, agent.viewer, number)
  to = orders.open_beside(edit tx, agent.viewer, from, wanted.address else from.address)
  transfers.transfer(edit tx, agent, from, to, wanted.lines)
  moved(from, to)
}

// All that's kept for a repeated request, whose reply shows the orders as they are by then.
data Numbers is Json { from: Text, to: Text }
data Both is Json { from: OrderView, to: OrderView }

fn moved(from: Order, to: Order) -> Noted<(), Numbers> {
  Noted { note: (), reply: Numbers { from: from.number, to: to.number } }
}

fn show_both(agent: Agent, edit tx: Tx, numbers: Numbers) -> Both? {
  from = orders.show(agent.viewer, edit tx, numbers.from)
  Both { from, to: orders.show(agent.viewer, edit tx, numbers.to) }
}

fn show_created(agent: Agent, edit tx: Tx, numbers: Numbers) -> Created<Both>? {
  Created(try show_both(agent, edit tx, numbers))
}
