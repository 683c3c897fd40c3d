// What makes some rows a basis, and why they stay one through a pivot. None of this is compiled.
//
// Two eliminations share these proofs. elimination.stet finds the conserved quantities, and
// ledger_elimination.stet starts the pools and the ceilings. They can't share their code:
// - A ledger has a column for each rule. The simplex method needs those, but they're more numbers
//   to blend, and would slow the conserved quantities down.
// - Only a ledger's arithmetic is paid for from a budget.
// - They choose different pivots. The first's decide which basis a user gets, and the second's
//   decide how much budget the pools need.

import ./marking { Marking }
import ./row { Row }
import ./weighting { Recipe, Weighting }

// A net, as the equations that its conserved totals meet.
pub trait Equations<Column: Key + Copy + Owned> {
  // Whether this is one of the net's totals, and its first `done` transitions don't change it.
  spec admits(self, total: Weighting<Column>, done: Int) -> Bool

  // The equations are linear. A trait can't have a lemma, so this is always true, and its claim is
  // what counts.
  spec admits_blend(
    self,
    done: Int,
    blend: Weighting<Column>,
    recipe: Recipe,
    first: Weighting<Column>,
    second: Weighting<Column>,
  ) -> Bool
    require @admits(first, done), @admits(second, done)
    require blend.is_made_by(recipe, first, second), recipe.scale > 0
    claim result and @admits(blend, done)
}

// A number that can be read off any total. A pivot clears one from the other rows.
pub spec type Gauge<Column: Key + Copy + Owned> =
  | weight_at(Column)
  | imbalance(Marking<Column>, Marking<Column>)

pub spec fn Gauge.of(self, total: Weighting<Column>) -> Int {
  match self {
    :weight_at(column) => total.weight(column)
    :imbalance(inputs, outputs) => total.imbalance(inputs, outputs)
  }
}

// Whether each row has a column, its home, that it counts and no other row does.
pub spec fn is_echelon<Column: Key + Copy + Owned>(rows: [Row<Column>]) -> Bool {
  every at, row in rows {
    row.weight(row.home) > 0
      and every other in 0..rows.size { other == at or rows[other].weight(row.home) == 0 }
  }
}

// Whether the rows are a basis of the totals that the first `done` transitions don't change.
pub spec fn is_basis<Column: Key + Copy + Owned, Net: Equations<Column>>(
  net: Net,
  rows: [Row<Column>],
  done: Int,
) -> Bool {
  is_echelon(rows) and is_pinned_by(net, rows, done) and every row in rows {
    net.admits(row.weighting(), done) and row.weighting().is_in_lowest_terms()
  }
}

// Whether no such total can avoid all of the rows' homes. So the weights there decide all the
// others, and no row is missing.
pub spec fn is_pinned_by<Column: Key + Copy + Owned, Net: Equations<Column>>(
  net: Net,
  rows: [Row<Column>],
  done: Int,
) -> Bool {
  opaque

  every total: Weighting<Column> {
    if net.admits(total, done) and avoids_homes(total, rows) { total.is_zero() }
  }
}

pub spec fn avoids_homes<Column: Key + Copy + Owned>(
  total: Weighting<Column>,
  rows: [Row<Column>],
) -> Bool {
  every row in rows { total.weight(row.home) == 0 }
}

// Whether a row is an earlier one, with as much of the pivot blended in as clears the gauge.
pub spec fn is_cleared<Column: Key + Copy + Owned>(
  row: Row<Column>,
  earlier: Row<Column>,
  pivot: Row<Column>,
  gauge: Gauge<Column>,
) -> Bool {
  amount = gauge.of(earlier.weighting())
  if amount == 0 {
    identical(row, earlier)
  } else {
    row.weighting().is_in_lowest_terms()
      and row.cancels(earlier, amount, pivot, gauge.of(pivot.weighting()))
  }
}

// Whether the row at `pivot` is as it was, and has cleared the gauge from all the others.
pub spec fn are_cleared<Column: Key + Copy + Owned>(
  rows: [Row<Column>],
  earlier: [Row<Column>],
  pivot: Int,
  gauge: Gauge<Column>,
) -> Bool {
  0 <= pivot < rows.size
    and rows.size == earlier.size
    and identical(rows[pivot], earlier[pivot])
    and gauge.of(earlier[pivot].weighting()) != 0
    and every at, row in rows {
      at == pivot or is_cleared(row, earlier[at], earlier[pivot], gauge)
    }
}

proof fn gauge_is_linear<Column: Key + Copy + Owned>(
  gauge: Gauge<Column>,
  blend: Weighting<Column>,
  recipe: Recipe,
  first: Weighting<Column>,
  second: Weighting<Column>,
) {
  require blend.is_made_by(recipe, first, second)
  claim recipe.scale * gauge.of(blend)
    == recipe.own * gauge.of(first) + recipe.other * gauge.of(second)

  if gauge is :imbalance(inputs, outputs) {
    weighting.imbalance_is_linear(blend, recipe, first, second, inputs, outputs)
  }
}

pub proof fn admits_cleared_by<Column: Key + Copy + Owned, Net: Equations<Column>>(
  net: Net,
  done: Int,
  total: Weighting<Column>,
  other: Weighting<Column>,
  column: Column,
) {
  require net.admits(total, done), net.admits(other, done)
  claim net.admits(total.cleared_by(other, column), done)

  recipe = Recipe { scale: 1, own: other.weight(column), other: -total.weight(column) }
  prove net.admits_blend(done, total.cleared_by(other, column), recipe, total, other)
}

pub proof fn cleared_is_admitted<Column: Key + Copy + Owned, Net: Equations<Column>>(
  net: Net,
  done: Int,
  row: Row<Column>,
  earlier: Row<Column>,
  pivot: Row<Column>,
  gauge: Gauge<Column>,
) {
  require is_cleared(row, earlier, pivot, gauge)
  require net.admits(earlier.weighting(), done), net.admits(pivot.weighting(), done)
  claim net.admits(row.weighting(), done) and gauge.of(row.weighting()) == 0
  claim row.home == earlier.home

  (blend, first, second) = (row.weighting(), earlier.weighting(), pivot.weighting())
  prove every recipe: Recipe {
    if recipe.scale > 0
        and recipe.own * gauge.of(first) + recipe.other * gauge.of(second) == 0
        and blend.is_made_by(recipe, first, second) {
      net.admits(blend, done) and gauge.of(blend) == 0
    }
  } by {
    prove net.admits_blend(done, blend, recipe, first, second)
    gauge_is_linear(gauge, blend, recipe, first, second)
  }
}

// Where the pivot has no weight, a row's weight keeps its sign.
proof fn keeps_signs<Column: Key + Copy + Owned>(
  row: Row<Column>,
  earlier: Row<Column>,
  pivot: Row<Column>,
  gauge: Gauge<Column>,
) {
  require is_cleared(row, earlier, pivot, gauge)
  claim every column: Column {
    if pivot.weight(column) == 0 {
      (row.weight(column) == 0) == (earlier.weight(column) == 0)
        and (row.weight(column) > 0) == (earlier.weight(column) > 0)
    }
  }
}

// Whether a row still has the home of the earlier one at its position, and avoids the other homes,
// apart from the pivot's.
spec fn stands_apart<Column: Key + Copy + Owned>(
  row: Row<Column>,
  earlier: [Row<Column>],
  at: Int,
  pivot: Int,
) -> Bool {
  every other, each in earlier {
    if other == at {
      row.home == each.home and row.weight(each.home) > 0
    } else {
      other == pivot or row.weight(each.home) == 0
    }
  }
}

// A gauge that's been cleared can stand in for the pivot's home.
pub proof fn gauge_replaces_home<Column: Key + Copy + Owned, Net: Equations<Column>>(
  net: Net,
  done: Int,
  rows: [Row<Column>],
  earlier: [Row<Column>],
  pivot: Int,
  gauge: Gauge<Column>,
) {
  require is_basis(net, earlier, done), are_cleared(rows, earlier, pivot, gauge)
  claim every at, row in rows {
    if at != pivot {
      row.home == earlier[at].home
        and gauge.of(row.weighting()) == 0
        and net.admits(row.weighting(), done)
        and row.weighting().is_in_lowest_terms()
        and stands_apart(row, earlier, at, pivot)
    }
  } by {
    if at != pivot {
      cleared_is_admitted(net, done, row, earlier[at], earlier[pivot], gauge)

      // The pivot has no weight at another row's home.
      keeps_signs(row, earlier[at], earlier[pivot], gauge)
    }
  }
}

// A total that avoids every home but one row's is in proportion to that row.
pub proof fn is_in_proportion<Column: Key + Copy + Owned, Net: Equations<Column>>(
  net: Net,
  done: Int,
  rows: [Row<Column>],
  at: Int,
  total: Weighting<Column>,
) {
  require is_basis(net, rows, done), net.admits(total, done), 0 <= at < rows.size
  require every other in 0..rows.size { other == at or total.weight(rows[other].home) == 0 }
  claim every column: Column {
    rows[at].weight(rows[at].home) * total.weight(column)
      == total.weight(rows[at].home) * rows[at].weight(column)
  }

  rest = total.cleared_by(rows[at].weighting(), rows[at].home)
  admits_cleared_by(net, done, total, rows[at].weighting(), rows[at].home)
  prove rest.is_zero()
}

// So if a gauge reads 0 for such a total, and not for that row, the total is 0.
pub proof fn gauge_pins<Column: Key + Copy + Owned, Net: Equations<Column>>(
  net: Net,
  done: Int,
  rows: [Row<Column>],
  pivot: Int,
  gauge: Gauge<Column>,
  total: Weighting<Column>,
) {
  require is_basis(net, rows, done), 0 <= pivot < rows.size
  require net.admits(total, done), gauge.of(total) == 0, gauge.of(rows[pivot].weighting()) != 0
  require every at, row in rows { at == pivot or total.weight(row.home) == 0 }
  claim total.is_zero()

  row = rows[pivot]
  is_in_proportion(net, done, rows, pivot, total)
  recipe = Recipe { scale: row.weight(row.home), own: total.weight(row.home), other: 0 }
  gauge_is_linear(gauge, total, recipe, row.weighting(), row.weighting())
  prove total.weight(row.home) == 0
}

// One step of an elimination. Its gauge is what the next transition does to a total.
pub proof fn removal_leaves_basis<Column: Key + Copy + Owned, Net: Equations<Column>>(
  net: Net,
  step: Int,
  rows: [Row<Column>],
  earlier: [Row<Column>],
  pivot: Int,
  gauge: Gauge<Column>,
) {
  require is_basis(net, earlier, step), are_cleared(rows, earlier, pivot, gauge)
  require every total: Weighting<Column> {
    net.admits(total, step + 1) == (net.admits(total, step) and gauge.of(total) == 0)
  }

  claim is_basis(net, rows.without(pivot), step + 1)
  claim every at, row in rows { row.home == earlier[at].home }

  left = rows.without(pivot)
  gauge_replaces_home(net, step, rows, earlier, pivot, gauge)

  prove every total: Weighting<Column> {
    if net.admits(total, step + 1) and avoids_homes(total, left) { total.is_zero() }
  } by {
    gauge_pins(net, step, earlier, pivot, gauge, total)
  }
}
