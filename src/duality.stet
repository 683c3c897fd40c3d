// Why a total that no rule raises limits a place, and why the simplex method ends with the least
// such limit. None of this is compiled.

import ./echelon { is_basis }
import ./ledger { Ledger }
import ./numbered_net { Columns, NumberedNet, is_column, value_column }
import ./runs { Run, can_hold, can_run, effect }

// Whether a total has no negative weight, and no rule raises it.
pub spec fn never_rises(net: NumberedNet, total: Columns) -> Bool {
  net.admits(total, 0) and every column: Int { total.weight(column) >= 0 }
}

// Whether no such total limits a place to fewer than this many tokens.
pub spec fn no_total_is_below(net: NumberedNet, place: Int, count: Int) -> Bool {
  opaque

  every total: Columns {
    if never_rises(net, total) { count * total.weight(place) <= total.weight(value_column) }
  }
}

pub spec fn no_total_counts(net: NumberedNet, place: Int) -> Bool {
  opaque

  every total: Columns {
    if never_rises(net, total) { total.weight(place) == 0 }
  }
}

// A total's value after some firings.
spec fn value_after(net: NumberedNet, total: Columns, steps: [Int]) -> Int {
  range_list(0, net.start.size).sum(
    place => total.weight(place)
      * (net.entry(place, value_column) + effect(net.rules, steps, place))
  )
}

proof fn value_only_falls(net: NumberedNet, total: Columns, steps: [Int]) {
  require never_rises(net, total), runs.are_rules(net.rules, steps)
  decreases steps.size
  claim value_after(net, total, steps) <= total.weight(value_column)

  if steps.last() is some(last) {
    earlier = steps[..steps.size - 1]
    column = net.start.size + last
    value_only_falls(net, total, earlier)
    prove every place in range_list(0, net.start.size) {
      total.weight(place) * (net.entry(place, value_column) + effect(net.rules, earlier, place))
        == total.weight(place) * (net.entry(place, value_column) + effect(net.rules, steps, place))
          + total.weight(place) * net.entry(place, column)
    }

    prove value_after(net, total, earlier)
      == value_after(net, total, steps) + net.measure(total, column)
    prove total.weight(column) == net.measure(total, column)
  } else {
    prove value_after(net, total, steps) == net.measure(total, value_column)
  }
}

// A place's tokens are never worth more than the whole total was at the start.
pub proof fn total_limits_place(net: NumberedNet, total: Columns, place: Int, count: Int) {
  require never_rises(net, total), 0 <= place < net.start.size, total.weight(place) > 0
  require count > total.weight(value_column) / total.weight(place)
  claim not can_hold(net.rules, net.start, place, count)

  prove every run: Run {
    if can_run(net.rules, net.start, run.steps) {
      net.start[place] + effect(net.rules, run.steps, place) < count
    }
  } by {
    value_only_falls(net, total, run.steps)

    // No other place can make up for this one, since no count is negative.
    prove every each in range_list(0, net.start.size) {
      total.weight(each) * (net.entry(each, value_column) + effect(net.rules, run.steps, each)) >= 0
    } by {
      prove runs.need(net.rules, run.steps, each) <= net.start[each]
    }
  }
}

// A total that's negative at no home is a sum of the rows, so it has any sign that they all share.
// This takes the first `count` rows out of it, one at a time.
proof fn shares_sign(net: NumberedNet, rows: [Ledger], total: Columns, column: Int, count: Int) {
  require is_column(column)
  require is_basis(net, rows, 0), net.admits(total, 0), 0 <= count <= rows.size
  require every at, row in rows {
    if at < count { total.weight(row.home) >= 0 } else { total.weight(row.home) == 0 }
  }

  decreases count
  claim if every row in rows { row.weight(column) >= 0 } { total.weight(column) >= 0 }
  claim if every row in rows { row.weight(column) <= 0 } { total.weight(column) <= 0 }

  if count > 0 {
    row = rows[count - 1]
    rest = total.cleared_by(row.weighting(), row.home)
    echelon.admits_cleared_by(net, 0, total, row.weighting(), row.home)
    shares_sign(net, rows, rest, column, count - 1)
  }
}

// Any other total is a multiple of the place's row, plus rows that have no negative value.
pub proof fn row_gives_least(net: NumberedNet, rows: [Ledger], at: Int, count: Int) {
  require is_basis(net, rows, 0), every row in rows { row.weight(value_column) >= 0 }
  require 0 <= at < rows.size,
    count * rows[at].weight(rows[at].home) <= rows[at].weight(value_column)
  claim no_total_is_below(net, rows[at].home, count)

  row = rows[at]
  prove every total: Columns {
    if never_rises(net, total) { count * total.weight(row.home) <= total.weight(value_column) }
  } by {
    echelon.admits_cleared_by(net, 0, total, row.weighting(), row.home)
    shares_sign(net, rows, total.cleared_by(row.weighting(), row.home), value_column, rows.size)
    prove total.weight(row.home) * row.weight(value_column)
      <= row.weight(row.home) * total.weight(value_column)
    prove total.weight(row.home) * (count * row.weight(row.home))
      <= total.weight(row.home) * row.weight(value_column)
  }
}

// If no row is positive in a column, a total that never rises has nothing there. So it has no part
// of a row that's negative there.
pub proof fn column_rules_out(net: NumberedNet, rows: [Ledger], column: Int) {
  require is_column(column)
  require is_basis(net, rows, 0), every row in rows { row.weight(column) <= 0 }
  claim no_total_counts(net, column)
  claim every row in rows { row.weight(column) == 0 or no_total_counts(net, row.home) }

  prove every total: Columns {
    if never_rises(net, total) { total.weight(column) == 0 }
  } by {
    shares_sign(net, rows, total, column, rows.size)
  }

  prove every row in rows {
    if row.weight(column) < 0 { no_total_counts(net, row.home) }
  } by {
    prove every total: Columns {
      if never_rises(net, total) { total.weight(row.home) == 0 }
    } by {
      echelon.admits_cleared_by(net, 0, total, row.weighting(), row.home)
      shares_sign(net, rows, total.cleared_by(row.weighting(), row.home), column, rows.size)
    }
  }
}
