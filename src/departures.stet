// Works out what leaves an order in a move or a cancellation, from the lines that an agent asked
// for.
import error
import ./asked_lines { AskedLine }
import ./holdings { Holding }
import ./lines { Departure, Line }
import ./plans

// Returns a departure for each line that loses units. `held` has all of one order's lines.
pub fn planned(held: [Line], asked: [AskedLine], purpose: plans.Purpose) -> List<Departure> {
  claim if succeeds {
    every each in result { held.has(each.line) and each.line.picker_id is none }
  }

  asked_units = asked_lines.units_by_line(held, asked)
  groups = holdings.lines_by_item(held)
  counted = groups.map(same => {
    Holding { ..Holding(same), asked: same.sum(line => asked_units.get(line.id) else 0) }
  })

  going = plans.plan(counted, purpose) catch plans.Refusal(refusal) { fail refused(refusal) }

  var leaving = List<Departure>()
  for at, same in groups {
    if going[at] == 0 { continue }

    // An order has at most one unlocked line of an item, so that has all the units that can go.
    line = same.first_where(line => not line.is_locked()) else panic("a plan spares locked units")
    leaving.push(Departure(line, going[at]))
  }

  leaving
}

pub fn takes_everything(held: [Line], leaving: [Departure]) -> Bool {
  leaving.sum(each => each.taken.quantity) == held.sum(line => line.portion.quantity)
}

fn refused(refusal: plans.Refusal) -> error.Error {
  reason: error.Sentence = match refusal {
    :line_locked => "a gift or part of a bundle would have to go too, and it's being picked"
    :splits_bundle => "those quantities aren't a whole number of bundles"
    :gift_stays_with_items => "a gift only moves with its qualifying items"
  }

  error.conflict(reason, code: "{refusal}")
}
