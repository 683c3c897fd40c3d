// Elimination on ledgers, which a budget pays for. The pools start from a basis that it finds, and
// the simplex method moves from one basis to another.
//
// echelon.stet has its proofs, and says why elimination.stet is a second elimination.

import ./budget { Budget, OutOfBudget }
import ./echelon { are_cleared, avoids_homes, is_basis, is_echelon }
import ./ledger { Ledger, lookup_cost }
import ./numbered_net { Columns, NumberedNet }

// Blends the pivot into each other row that has this column, so that only the pivot has it.
pub fn clear_column(edit rows: List<Ledger>, pivot: Size, column: Int, edit budget: Budget)
    fails OutOfBudget {
  require pivot < rows.size and rows[pivot].sign(column) != 0
  claim never panics except ["deep recursion"]
  claim terminates
  claim budget.remains_of(old budget)
  claim if succeeds and is_echelon(old rows) {
    are_cleared(rows, old rows, pivot, :weight_at(column))
  }

  spec earlier = rows
  budget.spend_each(rows.size, lookup_cost)
  for at in 0..rows.size {
    invariant every each in at..rows.size { identical(rows[each], earlier[each]) }

    if at == pivot or rows[at].sign(column) == 0 { continue }
    rows.edit_two(
      at,
      pivot,
      (edit row, edit pivot_row) => ledger.clear(edit row, pivot_row, column, edit budget),
    )
  }
}

// Returns a basis of the totals that no rule changes.
pub fn conserved(net: NumberedNet, edit budget: Budget) -> List<Ledger> fails OutOfBudget {
  claim never panics except ["deep recursion"]
  claim terminates
  claim budget.remains_of(old budget) and if succeeds { budget.left < old budget.left }
  claim if succeeds {
    is_basis(net, result, net.rules.size) and every row in result { net.is_place(row.home) }
  }

  var rows = ledger.of_places(net, edit budget)
  proof places_are_basis(net, rows)
  for step in 0..net.rules.size {
    // The rows are a basis of the totals that the rules so far don't change.
    invariant is_basis(net, rows, step) and every row in rows { net.is_place(row.home) }

    spec earlier = rows
    column = net.start.size + step
    pivot = pivot_alone_in_sign(rows, column, edit budget) else continue
    clear_column(edit rows, pivot, column, edit budget)
    proof echelon.removal_leaves_basis(net, step, rows, earlier, pivot, :weight_at(column))
    _ = rows.remove(pivot)
  }

  rows
}

// Returns the position of a row that has this column. One that's alone in its sign there is only
// added to the others, so it makes no negative weight, and those are what make pools costly to
// find. Failing that, the shortest is the least work.
fn pivot_alone_in_sign(rows: [Ledger], column: Int, edit budget: Budget) -> Size?
    fails OutOfBudget {
  claim budget.remains_of(old budget)
  claim if succeeds {
    if result is some(at) {
      at < rows.size and rows[at].weight(column) != 0
    } else {
      every row in rows { row.weight(column) == 0 }
    }
  }

  budget.spend_each(rows.size, lookup_cost)
  var positives = List<Size>(), negatives = List<Size>()
  for at, row in rows {
    sign = row.sign(column)
    if sign > 0 { positives.push(at) } else if sign < 0 { negatives.push(at) }
  }

  candidates = match (positives.size, negatives.size) {
    (1, 1) => positives + negatives
    (1, _) => positives
    (_, 1) => negatives
    else => positives + negatives
  }

  candidates.min_by(at => (rows[at].weights.size, at))
}

pub proof fn places_are_basis(net: NumberedNet, rows: [Ledger]) {
  require rows.size == net.start.size
  require every place, row in rows { ledger.is_of_place(net, row, place, net.rules.size) }
  claim is_basis(net, rows, 0)

  prove every place, row in rows {
    net.is_consistent(row.weighting()) and row.weighting().is_in_lowest_terms()
  } by {
    prove row.weighting().weight(place) == 1
    prove every column: Int {
      net.measure(row.weighting(), column) == net.entry(place, column)
    }
  }

  prove every total: Columns {
    if net.admits(total, 0) and avoids_homes(total, rows) { total.is_zero() }
  } by {
    prove every place in 0..net.start.size {
      rows[place].home == place and total.weight(place) == 0
    }
  }
}

pub proof fn move_leaves_basis(
  net: NumberedNet,
  rows: [Ledger],
  earlier: [Ledger],
  pivot: Int,
  moved: Ledger,
) {
  require is_basis(net, earlier, 0), are_cleared(rows, earlier, pivot, :weight_at(moved.home))
  require identical(moved.weighting(), rows[pivot].weighting()),
    identical(moved.weights, rows[pivot].weights)
  require moved.weight(moved.home) > 0
  claim is_basis(net, rows.with_item_at(pivot, moved), 0)
  claim every at, row in rows { row.home == earlier[at].home }

  later = rows.with_item_at(pivot, moved)
  echelon.gauge_replaces_home(net, 0, rows, earlier, pivot, :weight_at(moved.home))

  prove every total: Columns {
    if net.admits(total, 0) and avoids_homes(total, later) { total.is_zero() }
  } by {
    echelon.gauge_pins(net, 0, earlier, pivot, :weight_at(moved.home), total)
  }
}

pub proof fn swap_leaves_basis(
  net: NumberedNet,
  rows: [Ledger],
  earlier: [Ledger],
  a: Int,
  b: Int,
) {
  require is_basis(net, earlier, 0),
    rows.size == earlier.size,
    0 <= a < rows.size,
    0 <= b < rows.size
  require every at, row in rows {
    identical(row, earlier[if at == a { b } else if at == b { a } else { at }])
  }

  claim is_basis(net, rows, 0)

  prove every at, row in earlier {
    row.home == rows[if at == a { b } else if at == b { a } else { at }].home
  }

  prove every total: Columns {
    if avoids_homes(total, rows) { avoids_homes(total, earlier) }
  }
}
