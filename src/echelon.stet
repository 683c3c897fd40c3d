// Ledgers that every total is a blend of. Each has a column, its home, that no other one has.

import ./budget { Budget, OutOfBudget }
import ./elimination { is_echelon }
import ./ledger { Ledger, has_sign_of, lookup_cost }
import ./numbered_net { Columns, NumberedNet, is_column }

// Blends the pivot into each other row that has this column, so that only the pivot has it.
pub fn clear_column(edit rows: List<Ledger>, pivot: Size, column: Int, edit budget: Budget)
    fails OutOfBudget {
  require pivot < rows.size and rows[pivot].sign(column) != 0
  claim never panics except ["deep recursion"]
  claim terminates
  claim budget.remains_of(old budget)
  claim if succeeds and is_echelon(old rows) { are_cleared(rows, old rows, pivot, column) }

  spec earlier = rows
  budget.spend_each(rows.size, lookup_cost)
  for at in 0..rows.size {
    invariant every each in at..rows.size { identical(rows[each], earlier[each]) }

    if at == pivot or rows[at].sign(column) == 0 { continue }
    rows.edit_two(
      at,
      pivot,
      (edit row, edit pivot_row) => ledger.clear(edit row, pivot_row, column, edit budget),
    )
  }
}

// Returns such rows for just the totals that no rule changes.
pub fn conserved(net: NumberedNet, edit budget: Budget) -> List<Ledger> fails OutOfBudget {
  claim never panics except ["deep recursion"]
  claim terminates
  claim budget.remains_of(old budget) and if succeeds { budget.left < old budget.left }
  claim if succeeds {
    is_basis(net, result, net.rules.size) and every row in result { net.is_place(row.home) }
  }

  var rows = ledger.of_places(net, edit budget)
  proof places_are_basis(net, rows)
  for step in 0..net.rules.size {
    // The rows are a basis of the totals that the rules so far don't change.
    invariant is_basis(net, rows, step) and every row in rows { net.is_place(row.home) }

    spec earlier = rows
    column = net.start.size + step
    pivot = choose_pivot(rows, column, edit budget) else continue
    clear_column(edit rows, pivot, column, edit budget)
    proof removal_leaves_basis(net, step, rows, earlier, pivot)
    _ = rows.remove(pivot)
  }

  rows
}

// Returns the position of a row that has this column. One that's alone in its sign there is only
// added to the others, so it makes no negative weight, and those are what make pools costly to
// find. Failing that, the shortest is the least work.
fn choose_pivot(rows: [Ledger], column: Int, edit budget: Budget) -> Size? fails OutOfBudget {
  claim budget.remains_of(old budget)
  claim if succeeds {
    if result is some(at) {
      at < rows.size and rows[at].weight(column) != 0
    } else {
      every row in rows { row.weight(column) == 0 }
    }
  }

  budget.spend_each(rows.size, lookup_cost)
  var positives = List<Size>(), negatives = List<Size>()
  for at, row in rows {
    sign = row.sign(column)
    if sign > 0 { positives.push(at) } else if sign < 0 { negatives.push(at) }
  }

  candidates = match (positives.size, negatives.size) {
    (1, 1) => positives + negatives
    (1, _) => positives
    (_, 1) => negatives
    else => positives + negatives
  }

  candidates.min_by(at => (rows[at].weights.size, at))
}

// Whether these are such rows, for the totals that the first `done` rules don't change.
pub spec fn is_basis(net: NumberedNet, rows: [Ledger], done: Int) -> Bool {
  is_echelon(rows) and is_pinned_by(net, rows, done) and every row in rows {
    net.admits(row.weighting(), done) and row.weighting().is_in_lowest_terms()
  }
}

// Whether no such total can avoid all of the rows' homes, so that no row is missing.
pub spec fn is_pinned_by(net: NumberedNet, rows: [Ledger], done: Int) -> Bool {
  opaque

  every total: Columns {
    if net.admits(total, done) and avoids_homes(total, rows) { total.is_zero() }
  }
}

pub spec fn avoids_homes(total: Columns, rows: [Ledger]) -> Bool {
  every row in rows { total.weight(row.home) == 0 }
}

pub spec fn is_cleared(row: Ledger, earlier: Ledger, pivot: Ledger, column: Int) -> Bool {
  if earlier.weight(column) == 0 {
    identical(row, earlier)
  } else {
    ledger.is_blend(row, earlier, pivot, column)
  }
}

pub spec fn are_cleared(rows: [Ledger], earlier: [Ledger], pivot: Int, column: Int) -> Bool {
  0 <= pivot < rows.size
    and rows.size == earlier.size
    and identical(rows[pivot], earlier[pivot])
    and earlier[pivot].weight(column) != 0
    and every at, row in rows {
      at == pivot or is_cleared(row, earlier[at], earlier[pivot], column)
    }
}

pub proof fn places_are_basis(net: NumberedNet, rows: [Ledger]) {
  require rows.size == net.start.size
  require every place, row in rows { ledger.is_of_place(net, row, place, net.rules.size) }
  claim is_basis(net, rows, 0)

  prove every place, row in rows {
    net.is_consistent(row.weighting()) and row.weighting().is_in_lowest_terms()
  } by {
    prove row.weighting().weight(place) == 1
    prove every column: Int {
      net.measure(row.weighting(), column) == net.entry(place, column)
    }
  }

  prove every total: Columns {
    if net.admits(total, 0) and avoids_homes(total, rows) { total.is_zero() }
  } by {
    prove every place in 0..net.start.size {
      rows[place].home == place and total.weight(place) == 0
    }
  }
}

// Whether a row keeps its home after a column is cleared, and avoids the other rows'.
spec fn stands_apart(
  net: NumberedNet,
  done: Int,
  row: Ledger,
  earlier: [Ledger],
  at: Int,
  pivot: Int,
) -> Bool {
  net.admits(row.weighting(), done)
    and row.weighting().is_in_lowest_terms()
    and every other, each in earlier {
      if other == at {
        row.home == each.home and row.weight(each.home) > 0
      } else {
        other == pivot or row.weight(each.home) == 0
      }
    }
}

// A cleared column can stand in for the pivot's home.
proof fn column_replaces_home(
  net: NumberedNet,
  done: Int,
  rows: [Ledger],
  earlier: [Ledger],
  pivot: Int,
  column: Int,
) {
  require is_column(column)
  require is_basis(net, earlier, done), are_cleared(rows, earlier, pivot, column)
  claim every at, row in rows {
    if at != pivot {
      row.home == earlier[at].home
        and row.weight(column) == 0
        and stands_apart(net, done, row, earlier, at, pivot)
    }
  } by {
    if earlier[at].weight(column) != 0 {
      ledger.blend_is_admitted(net, done, row, earlier[at], earlier[pivot], column)
      prove every other, each in earlier {
        if other != pivot {
          has_sign_of(row.weight(each.home), earlier[at].weight(each.home))
        }
      } by {
        ledger.sign_of_blend(row, earlier[at], earlier[pivot], column, each.home)
        prove earlier[pivot].weight(each.home) == 0
      }
    }
  }
}

// A total that avoids the other homes is a multiple of the pivot, so it has all of its columns.
proof fn column_pins(
  net: NumberedNet,
  done: Int,
  rows: [Ledger],
  pivot: Int,
  column: Int,
  total: Columns,
) {
  require is_column(column)
  require is_basis(net, rows, done), 0 <= pivot < rows.size, rows[pivot].weight(column) != 0
  require net.admits(total, done), total.weight(column) == 0
  require every at, row in rows { at == pivot or total.weight(row.home) == 0 }
  claim total.is_zero()

  row = rows[pivot]
  rest = total.cleared_by(row.weighting(), row.home)
  numbered_net.admits_cleared_by(net, done, total, row.weighting(), row.home)
  prove avoids_homes(rest, rows)
  prove rest.is_zero()
  prove total.weight(row.home) == 0
}

proof fn removal_leaves_basis(
  net: NumberedNet,
  step: Int,
  rows: [Ledger],
  earlier: [Ledger],
  pivot: Int,
) {
  require 0 <= step < net.rules.size, is_basis(net, earlier, step)
  require are_cleared(rows, earlier, pivot, net.start.size + step)
  claim is_basis(net, rows.without(pivot), step + 1)
  claim every at, row in rows { row.home == earlier[at].home }

  left = rows.without(pivot)
  column_replaces_home(net, step, rows, earlier, pivot, net.start.size + step)

  prove every total: Columns {
    if net.admits(total, step + 1) and avoids_homes(total, left) { total.is_zero() }
  } by {
    column_pins(net, step, earlier, pivot, net.start.size + step, total)
  }
}

pub proof fn move_leaves_basis(
  net: NumberedNet,
  rows: [Ledger],
  earlier: [Ledger],
  pivot: Int,
  moved: Ledger,
) {
  require is_basis(net, earlier, 0), are_cleared(rows, earlier, pivot, moved.home)
  require identical(moved.weighting(), rows[pivot].weighting()),
    identical(moved.weights, rows[pivot].weights)
  require moved.weight(moved.home) > 0
  claim is_basis(net, rows.with_item_at(pivot, moved), 0)
  claim every at, row in rows { row.home == earlier[at].home }

  later = rows.with_item_at(pivot, moved)
  column_replaces_home(net, 0, rows, earlier, pivot, moved.home)

  prove every total: Columns {
    if net.admits(total, 0) and avoids_homes(total, later) { total.is_zero() }
  } by {
    column_pins(net, 0, earlier, pivot, moved.home, total)
  }
}

pub proof fn swap_leaves_basis(
  net: NumberedNet,
  rows: [Ledger],
  earlier: [Ledger],
  a: Int,
  b: Int,
) {
  require is_basis(net, earlier, 0),
    rows.size == earlier.size,
    0 <= a < rows.size,
    0 <= b < rows.size
  require every at, row in rows {
    identical(row, earlier[if at == a { b } else if at == b { a } else { at }])
  }

  claim is_basis(net, rows, 0)

  prove every at, row in earlier {
    row.home == rows[if at == a { b } else if at == b { a } else { at }].home
  }

  prove every total: Columns {
    if avoids_homes(total, rows) { avoids_homes(total, earlier) }
  }
}
