// Finds a net's pools, by the double description method.
//
// It starts with a basis of the conserved totals, and then fixes one place at a time, by ruling out
// negative weights there. The rows that had one give way to their blends with rows that are
// positive there. Every conserved total with no negative weight in a fixed place stays a sum of the
// rows, and no row is a sum of others. So once all places are fixed, the rows are the pools.

import ./budget { Budget, OutOfBudget }
import ./echelon
import ./ledger { Ledger, lookup_cost }
import ./numbered_net { NumberedNet }

// How many rows are positive in some place, and how many are negative.
type Tally { positive: Size = 0, negative: Size = 0 }

// Returns the pools, in no particular order.
pub fn pools(net: NumberedNet, edit budget: Budget) -> List<Ledger> fails OutOfBudget {
  require net.start.all(count => count == 0)

  var rows = echelon.conserved(net, edit budget)
  var is_fixed = List.filled(net.start.size, false)
  for row in rows { is_fixed[row.home] = true }
  while cheapest_place(rows, is_fixed, edit budget) is some(place) {
    fix(edit rows, place, is_fixed, edit budget)
    is_fixed[place] = true
  }

  rows
}

// Of the places that aren't fixed, returns the one that can add the fewest rows. In the net's own
// order, a net with few pools could have enormously many rows before its last place.
fn cheapest_place(rows: [Ledger], is_fixed: [Bool], edit budget: Budget) -> Size?
    fails OutOfBudget {
  budget.spend_each(is_fixed.size, 4)
  var tallies = List.filled(is_fixed.size, Tally {})
  for row in rows {
    budget.spend(row.weights.size)
    for place, weight in row.weights {
      if weight.negative { tallies[place].negative += 1 } else { tallies[place].positive += 1 }
    }
  }

  var cheapest: Size? = none
  for place, tally in tallies {
    if is_fixed[place] { continue }
    if cheapest is some(best) and tallies[best].added_rows() <= tally.added_rows() { continue }
    cheapest = place
  }

  cheapest
}

fn Tally.added_rows(self) -> i128 { i128(@positive) * @negative - @negative }

// Replaces the rows that are negative in a place with blends that have nothing there.
fn fix(edit rows: List<Ledger>, place: Size, is_fixed: [Bool], edit budget: Budget)
    fails OutOfBudget {
  budget.spend_each(rows.size, 2 * lookup_cost)
  var positive = List<Size>(), negative = List<Size>()
  for at, row in rows {
    sign = row.sign(place)
    if sign > 0 { positive.push(at) } else if sign < 0 { negative.push(at) }
  }

  var blends = List<Ledger>()
  for first in positive {
    for second in negative {
      if not are_adjacent(rows, first, second, is_fixed, edit budget) { continue }
      var blend = ledger.copy_of(rows[first], edit budget)
      ledger.clear(edit blend, rows[second], place, edit budget)
      blends.push(blend)
    }
  }

  rows.retain(row => row.sign(place) >= 0)
  rows.append(blends)
}

// Returns whether every other row counts a fixed place that these two don't. If not, their blend
// would be a sum of other rows.
fn are_adjacent(
  rows: [Ledger],
  first: Size,
  second: Size,
  is_fixed: [Bool],
  edit budget: Budget,
) -> Bool fails OutOfBudget {
  for at, row in rows {
    if at == first or at == second { continue }
    if is_within_pair(row, rows[first], rows[second], is_fixed, edit budget) { return false }
  }

  true
}

fn is_within_pair(
  row: Ledger,
  first: Ledger,
  second: Ledger,
  is_fixed: [Bool],
  edit budget: Budget,
) -> Bool fails OutOfBudget {
  for place, _ in row.weights {
    budget.spend(lookup_cost)
    if is_fixed[place] and not first.weights.has(place) and not second.weights.has(place) {
      return false
    }
  }

  true
}
