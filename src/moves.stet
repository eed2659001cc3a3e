// The routes by which support agents rearrange orders.
import json { Json }
import server/db { Tx }
import server/http { Created, Noted }
import server/verbs { Verbs }
import ./access { Agent }
import ./addresses { Address }
import ./asked_lines { AskedLines }
import ./lines
import ./names { Name }
import ./orders { Order, OrderView }
import ./requests { NoQuery }
import ./transfers

pub fn add_routes(edit router: http.Router<Text>) {
  router.change_then("POST /orders/:number/split", split, show_created)
  router.change_then("POST /orders/:number/move", move, show_both)
  router.change_then("POST /orders/:number/combine", combine, show_both)
}

// With no address, the new order goes to the same one.
data Split is Json { lines: AskedLines, address: Address? }

fn split(
  agent: Agent,
  edit tx: Tx,
  number: Str,
  _query: NoQuery,
  wanted: Split,
) -> Noted<(), Numbers> {
  from = orders.find(edit tx, agent.viewer, number)
  to = transfers.split_off(edit tx, agent, from, wanted.address else from.address, wanted.lines)
  moved(from, to)
}

data Move is Json { lines: AskedLines, to: Name }

fn move(
  agent: Agent,
  edit tx: Tx,
  number: Str,
  _query: NoQuery,
  wanted: Move,
) -> Noted<(), Numbers> {
  from = orders.find(edit tx, agent.viewer, number)
  to = orders.find(edit tx, agent.viewer, wanted.to)
  transfers.join(edit tx, agent, from, to, wanted.lines)
  moved(from, to)
}

data Combine is Json { into: Name }

fn combine(
  agent: Agent,
  edit tx: Tx,
  number: Str,
  _query: NoQuery,
  wanted: Combine,
) -> Noted<(), Numbers> {
  from = orders.find(edit tx, agent.viewer, number)
  to = orders.find(edit tx, agent.viewer, wanted.into)
  everything = asked_lines.everything(lines.in_order(edit tx, agent.viewer, from.id))
  transfers.join(edit tx, agent, from, to, everything)
  moved(from, to)
}

// All that's kept for a repeated request, whose reply shows the orders as they are by then.
data Numbers is Json { from: Text, to: Text }
data Both is Json { from: OrderView, to: OrderView }

fn moved(from: Order, to: Order) -> Noted<(), Numbers> {
  Noted { note: (), reply: Numbers { from: from.number, to: to.number } }
}

fn show_both(agent: Agent, edit tx: Tx, numbers: Numbers) -> Both? {
  from = orders.show(agent.viewer, edit tx, numbers.from)
  Both { from, to: orders.show(agent.viewer, edit tx, numbers.to) }
}

fn show_created(agent: Agent, edit tx: Tx, numbers: Numbers) -> Created<Both>? {
  Created(try show_both(agent, edit tx, numbers))
}
