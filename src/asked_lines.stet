// A request's `lines`, by which an agent says what to move or cancel.
import error
import json { Json }
import ./items { Quantity }
import ./lines { Line }

// With no quantity, all of the line is asked for. A null is refused, since some clients send that
// for a number that they couldn't read.
pub data AskedLine { line: Int, quantity: Quantity? }
pub AskedLine is Json { null_is_none = false }
pub type AskedLines = List<AskedLine> where not it.is_empty(), "can't be empty"

pub fn everything(held: [Line]) -> List<AskedLine> {
  held.map(line => { AskedLine { line: line.id, quantity: none } })
}

// Returns how many units are asked for, by the line's id. It fails unless `held` has them unlocked.
pub fn units_by_line(held: [Line], asked: [AskedLine]) -> Map<Int, Int> {
  var counts = Map<Int, Int>()
  for each in asked {
    id = each.line
    error.check(not counts.has(id), "line {id} is listed twice", code: "duplicate")
    line = held.first_where(line => line.id == id)
      else fail error.conflict("line {id} isn't in this order", code: "unknown_line")
    if line.is_locked() {
      fail error.conflict("line {id} is being picked", code: "line_locked")
    }

    most = line.portion.quantity
    units = each.quantity else most
    if units > most {
      fail error.conflict("line {id} has only {most}", code: "too_many")
    }

    counts[id] = units
  }

  counts
}
