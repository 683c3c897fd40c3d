// Ledgers that every total is a blend of. Each has a column, its home, that no other one has.

import ./budget { Budget, OutOfBudget }
import ./ledger { Ledger, lookup_cost }
import ./numbered_net { NumberedNet }

// Blends the pivot into each other row that has this column, so that only the pivot has it.
pub fn clear_column(edit rows: List<Ledger>, pivot: Size, column: Int, edit budget: Budget)
    fails OutOfBudget {
  budget.spend_each(rows.size, lookup_cost)
  for at in 0..rows.size {
    if at == pivot or rows[at].sign(column) == 0 { continue }
    rows.edit_two(
      at,
      pivot,
      (edit row, edit pivot_row) => ledger.clear(edit row, pivot_row, column, edit budget),
    )
  }
}

// Returns such rows for just the totals that no rule changes.
pub fn conserved(net: NumberedNet, edit budget: Budget) -> List<Ledger> fails OutOfBudget {
  var rows = ledger.of_places(net, edit budget)
  for step in 0..net.rules.size {
    column = net.start.size + step
    pivot = shortest_with(rows, column, edit budget) else continue
    clear_column(edit rows, pivot, column, edit budget)
    _ = rows.remove(pivot)
  }

  rows
}

// Returns the position of the shortest row that has this column.
fn shortest_with(rows: [Ledger], column: Int, edit budget: Budget) -> Size? fails OutOfBudget {
  budget.spend_each(rows.size, lookup_cost)
  var shortest: Size? = none
  for at, row in rows {
    if row.sign(column) == 0 { continue }
    if shortest is some(best) and rows[best].weights.size <= row.weights.size { continue }
    shortest = at
  }

  shortest
}
