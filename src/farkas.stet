// Finds a net's pools, by the Farkas algorithm.
//
// With no rules, each place is a pool. The rules are then balanced one at a time. A pool that the
// rule doesn't change stays, and the others are replaced by blends of one that it lowers with one
// that it raises.

import ./budget { Budget, OutOfBudget }
import ./ledger { Ledger, lookup_cost }
import ./states { Rule }

// How many rows a rule lowers and raises, and how many numbers the longest of those has.
type Tally { lowered: Size = 0, raised: Size = 0, longest: Size = 0 }

// Returns the pools, in no particular order.
pub fn pools(rules: [Rule], width: Size, edit budget: Budget) -> List<Ledger> fails OutOfBudget {
  require rules.all(rule => rule.has_places_below(width))

  var rows = ledger.of_places(rules, List.filled(width, u64(0)), edit budget)
  while cheapest_step(rows, width, rules.size, edit budget) is some(step) {
    balance(edit rows, width + step, width, edit budget)
  }

  rows
}

// Of the rules that still change some row, returns the one that can add the fewest rows. In the
// net's own order, a net with few pools could have enormously many before its last rule.
fn cheapest_step(rows: [Ledger], width: Size, steps: Size, edit budget: Budget) -> Size?
    fails OutOfBudget {
  budget.spend_each(steps, 5)
  var tallies = List.filled(steps, Tally {})
  for row in rows {
    budget.spend(row.weights.size)
    for column, number in row.weights {
      if column < width { continue }
      edit tally = tallies[column - width]
      if number.negative { tally.raised += 1 } else { tally.lowered += 1 }
      tally.longest = max(tally.longest, row.weights.size)
    }
  }

  step = try tallies.find_min_by(tally => (tally.longest == 0, tally.added_rows(), tally.longest))
  if tallies[step].longest == 0 { none } else { step }
}

fn Tally.added_rows(self) -> i128 { i128(@lowered) * @raised - @lowered - @raised }

// Replaces the pools of some rules with the pools of those and one more, which has this column.
fn balance(edit rows: List<Ledger>, column: Int, width: Size, edit budget: Budget)
    fails OutOfBudget {
  budget.spend_each(rows.size, 2 * lookup_cost)
  var lowered = List<Size>(), raised = List<Size>()
  for at, row in rows {
    sign = row.sign(column)
    if sign > 0 { lowered.push(at) } else if sign < 0 { raised.push(at) }
  }

  var blends = List<Ledger>()
  for first in lowered {
    for second in raised {
      if not are_adjacent(rows, first, second, width, edit budget) { continue }
      var blend = ledger.copy_of(rows[first], edit budget)
      ledger.clear(edit blend, rows[second], column, edit budget)
      blends.push(blend)
    }
  }

  rows.retain(row => row.sign(column) == 0)
  rows.append(blends)
}

// Returns whether no third row counts only places that these two count. Only then is their blend a
// pool.
fn are_adjacent(rows: [Ledger], first: Size, second: Size, width: Size, edit budget: Budget) -> Bool
    fails OutOfBudget {
  require first < rows.size and second < rows.size

  for at, row in rows {
    if at == first or at == second { continue }
    if is_within_pair(row, rows[first], rows[second], width, edit budget) { return false }
  }

  true
}

fn is_within_pair(
  row: Ledger,
  first: Ledger,
  second: Ledger,
  width: Size,
  edit budget: Budget,
) -> Bool fails OutOfBudget {
  for column, _ in row.weights {
    budget.spend(lookup_cost)
    if column < width and not first.weights.has(column) and not second.weights.has(column) {
      return false
    }
  }

  true
}
