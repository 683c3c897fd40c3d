// Why elimination ends with a basis of the conserved quantities. None of this is compiled.

part of petri

// Whether none of the first `done` transitions changes a weighted total.
spec fn Net.keeps(self, weighting: Weighting<Place>, done: Int) -> Bool {
  every step in 0..min(done, @arcs.size) {
    weighting.imbalance(@arcs.value_at(step).inputs, @arcs.value_at(step).outputs) == 0
  }
}

// Whether a weighting only counts the net's places, and the first `done` transitions keep it.
spec fn Net.admits(self, weighting: Weighting<Place>, done: Int) -> Bool {
  @keeps(weighting, done)
    and every place: Place { @has_place(place) or weighting.weight(place) == 0 }
}

proof fn admits_blend<Place: Key + Copy + Owned, Transition: Key + Copy + Owned>(
  net: Net<Place, Transition>,
  done: Int,
  blend: Weighting<Place>,
  recipe: Recipe,
  first: Weighting<Place>,
  second: Weighting<Place>,
) {
  require net.admits(first, done), net.admits(second, done)
  require blend.is_made_by(recipe, first, second), recipe.scale != 0
  claim net.admits(blend, done)

  prove every step in 0..min(done, net.arcs.size) {
    blend.imbalance(net.arcs.value_at(step).inputs, net.arcs.value_at(step).outputs) == 0
  } by {
    arcs = net.arcs.value_at(step)
    weightings.imbalance_is_linear(blend, recipe, first, second, arcs.inputs, arcs.outputs)
  }
}

proof fn admits_cleared<Place: Key + Copy + Owned, Transition: Key + Copy + Owned>(
  net: Net<Place, Transition>,
  step: Int,
  row: Row<Place>,
  earlier: Row<Place>,
  pivot: Row<Place>,
) {
  require 0 <= step < net.arcs.size
  require net.admits(earlier.weighting(), step), net.admits(pivot.weighting(), step)
  require elimination.is_cleared(
    row,
    earlier,
    pivot,
    net.arcs.value_at(step).inputs,
    net.arcs.value_at(step).outputs,
  )
  claim net.admits(row.weighting(), step + 1)

  arcs = net.arcs.value_at(step)
  prove every recipe: Recipe {
    if recipe.scale > 0
        and recipe.own * earlier.weighting().imbalance(arcs.inputs, arcs.outputs)
            + recipe.other * pivot.weighting().imbalance(arcs.inputs, arcs.outputs)
          == 0
        and row.weighting().is_made_by(recipe, earlier.weighting(), pivot.weighting()) {
      net.admits(row.weighting(), step + 1)
    }
  } by {
    admits_blend(net, step, row.weighting(), recipe, earlier.weighting(), pivot.weighting())
    weightings.imbalance_is_linear(
      row.weighting(),
      recipe,
      earlier.weighting(),
      pivot.weighting(),
      arcs.inputs,
      arcs.outputs,
    )
  }
}

// Whether no weighting that's admitted can avoid all of the rows' homes. So the weights there
// decide all the others, and no row is missing.
spec fn Net.is_pinned_by(self, rows: [Row<Place>], done: Int) -> Bool {
  opaque

  every weighting: Weighting<Place> {
    if @admits(weighting, done) and avoids_homes(weighting, rows) { weighting.is_zero() }
  }
}

spec fn avoids_homes<Place: Key + Copy + Owned>(
  weighting: Weighting<Place>,
  rows: [Row<Place>],
) -> Bool {
  every row in rows { weighting.weight(row.home) == 0 }
}

proof fn admits_cleared_by<Place: Key + Copy + Owned, Transition: Key + Copy + Owned>(
  net: Net<Place, Transition>,
  done: Int,
  weighting: Weighting<Place>,
  row: Row<Place>,
) {
  require net.admits(weighting, done), net.admits(row.weighting(), done)
  claim net.admits(weighting.cleared_by(row.weighting(), row.home), done)

  recipe = Recipe { scale: 1, own: row.weight(row.home), other: -weighting.weight(row.home) }
  admits_blend(
    net,
    done,
    weighting.cleared_by(row.weighting(), row.home),
    recipe,
    weighting,
    row.weighting(),
  )
}

// A weighting that avoids every home but one row's is in proportion to that row.
proof fn is_in_proportion<Place: Key + Copy + Owned, Transition: Key + Copy + Owned>(
  net: Net<Place, Transition>,
  done: Int,
  rows: [Row<Place>],
  at: Int,
  weighting: Weighting<Place>,
) {
  require net.is_solved_by(rows, done), net.admits(weighting, done), 0 <= at < rows.size
  require every other in 0..rows.size { other == at or weighting.weight(rows[other].home) == 0 }
  claim every place: Place {
    rows[at].weight(rows[at].home) * weighting.weight(place)
      == weighting.weight(rows[at].home) * rows[at].weight(place)
  }

  rest = weighting.cleared_by(rows[at].weighting(), rows[at].home)
  admits_cleared_by(net, done, weighting, rows[at])
  prove rest.is_zero()
}

// A weighting that avoids the homes that are left is a multiple of the pivot. The transition
// changes the pivot, so it only keeps that multiple if it's 0.
proof fn stays_pinned<Place: Key + Copy + Owned, Transition: Key + Copy + Owned>(
  net: Net<Place, Transition>,
  step: Int,
  rows: [Row<Place>],
  earlier: [Row<Place>],
  pivot: Int,
) {
  require 0 <= step < net.arcs.size, net.is_solved_by(earlier, step)
  require elimination.is_pivoted(
    rows,
    earlier,
    pivot,
    net.arcs.value_at(step).inputs,
    net.arcs.value_at(step).outputs,
  )
  claim net.is_pinned_by(rows, step + 1)

  arcs = net.arcs.value_at(step)
  row = earlier[pivot]
  prove every other in 0..earlier.size {
    other == pivot
      or earlier[other].home == rows[if other < pivot { other } else { other - 1 }].home
  }

  prove every weighting: Weighting<Place> {
    if net.admits(weighting, step + 1) and avoids_homes(weighting, rows) { weighting.is_zero() }
  } by {
    is_in_proportion(net, step, earlier, pivot, weighting)
    recipe = Recipe { scale: row.weight(row.home), own: weighting.weight(row.home), other: 0 }
    weightings.imbalance_is_linear(
      weighting,
      recipe,
      row.weighting(),
      row.weighting(),
      arcs.inputs,
      arcs.outputs,
    )

    // So it avoids the pivot's home too.
    prove weighting.weight(row.home) == 0
  }
}

// Whether the rows are right for the first `done` transitions.
spec fn Net.is_solved_by(self, rows: [Row<Place>], done: Int) -> Bool {
  elimination.is_echelon(rows) and @is_pinned_by(rows, done) and every row in rows {
    @admits(row.weighting(), done) and row.weighting().is_in_lowest_terms()
  }
}

proof fn stays_solved<Place: Key + Copy + Owned, Transition: Key + Copy + Owned>(
  net: Net<Place, Transition>,
  step: Int,
  rows: [Row<Place>],
  earlier: [Row<Place>],
) {
  require 0 <= step < net.arcs.size, net.is_solved_by(earlier, step), elimination.is_echelon(rows)
  require elimination.follows(
    rows,
    earlier,
    net.arcs.value_at(step).inputs,
    net.arcs.value_at(step).outputs,
  )
  claim net.is_solved_by(rows, step + 1)

  arcs = net.arcs.value_at(step)
  prove every pivot in 0..earlier.size {
    if elimination.is_pivoted(rows, earlier, pivot, arcs.inputs, arcs.outputs) {
      net.is_solved_by(rows, step + 1)
    }
  } by {
    stays_pinned(net, step, rows, earlier, pivot)
    prove every at, row in rows { net.admits(row.weighting(), step + 1) } by {
      admits_cleared(net, step, row, earlier[if at < pivot { at } else { at + 1 }], earlier[pivot])
    }
  }
}

// A weighting that counts fewer places than a row avoids the other rows' homes, so it's in
// proportion to that row. It lacks one of the row's places, so it lacks them all.
proof fn row_is_elementary<Place: Key + Copy + Owned, Transition: Key + Copy + Owned>(
  net: Net<Place, Transition>,
  rows: [Row<Place>],
  at: Int,
) {
  require net.is_solved_by(rows, net.arcs.size), 0 <= at < rows.size
  claim net.is_elementary(rows[at].weighting())

  prove every other: Weighting<Place> {
    if net.admits(other, net.arcs.size) and other.counts_fewer_than(rows[at].weighting()) {
      other.is_zero()
    }
  } by {
    is_in_proportion(net, net.arcs.size, rows, at, other)
    prove other.weight(rows[at].home) == 0
  }
}

proof fn is_elementary_too<Place: Key + Copy + Owned, Transition: Key + Copy + Owned>(
  net: Net<Place, Transition>,
  same: Weighting<Place>,
  weighting: Weighting<Place>,
) {
  require net.is_elementary(weighting),
    every place: Place { same.weight(place) == weighting.weight(place) }
  claim net.is_elementary(same)
}

// Whether a quantity has a weighting's weights.
spec fn Quantity.matches(self, weighting: Weighting<Place>) -> Bool {
  every place: Place { @weight(place) == weighting.weight(place) }
}

proof fn balances_if_kept<Place: Key + Copy + Owned, Transition: Key + Copy + Owned>(
  net: Net<Place, Transition>,
  quantity: Quantity<Place>,
  weighting: Weighting<Place>,
) {
  require quantity.matches(weighting)
  claim net.balances(quantity) == net.keeps(weighting, net.arcs.size)

  prove every step in 0..net.arcs.size {
    weighting.imbalance(net.arcs.value_at(step).inputs, net.arcs.value_at(step).outputs)
      == quantity.value_in(net.arcs.value_at(step).outputs)
        - quantity.value_in(net.arcs.value_at(step).inputs)
  } by {
    either_order(quantity, net.arcs.value_at(step).inputs)

    // Both sides' totals have to be added up the other way.
    either_order(quantity, net.arcs.value_at(step).outputs)
  }
}

// Whether each quantity has the weights of the row at its position.
spec fn are_matched<Place: Key + Copy + Owned>(
  quantities: [Quantity<Place>],
  rows: [Row<Place>],
) -> Bool {
  quantities.size == rows.size
    and every at, quantity in quantities { quantity.matches(rows[at].weighting()) }
}

// At a row's home, a mix only has that row's part.
proof fn mix_at_home<Place: Key + Copy + Owned>(
  quantities: [Quantity<Place>],
  rows: [Row<Place>],
  factors: [Int],
  at: Int,
) {
  require elimination.is_echelon(rows), are_matched(quantities, rows)
  require factors.size <= rows.size, 0 <= at < rows.size
  decreases factors.size
  claim mixed(quantities, factors, rows[at].home)
    == if at < factors.size { factors[at] * rows[at].weight(rows[at].home) } else { 0 }

  if factors.size > 0 {
    mix_at_home(quantities, rows, factors[..factors.size - 1], at)
  }
}

proof fn echelon_is_independent<Place: Key + Copy + Owned>(
  quantities: [Quantity<Place>],
  rows: [Row<Place>],
) {
  require elimination.is_echelon(rows), are_matched(quantities, rows)
  claim are_independent(quantities)

  prove every mix: Mix {
    if mix.factors.size == quantities.size
        and every place: Place { mixed(quantities, mix.factors, place) == 0 } {
      every factor in mix.factors { factor == 0 }
    }
  } by {
    prove every at, factor in mix.factors { factor == 0 } by {
      mix_at_home(quantities, rows, mix.factors, at)
    }
  }
}

// Returns a mix of the first `count` rows that makes a weighting which avoids the later ones'
// homes. It clears the last of those rows' homes, and mixes what's left from the others.
spec fn mix_for<Place: Key + Copy + Owned>(
  weighting: Weighting<Place>,
  rows: [Row<Place>],
  count: Int,
) -> Mix {
  require count <= rows.size
  decreases count
  claim result.factors.size == max(count, 0)

  if count <= 0 { return Mix { factors: [], divisor: 1 } }
  row = rows[count - 1]
  rest = mix_for(weighting.cleared_by(row.weighting(), row.home), rows, count - 1)
  Mix {
    factors: rest.factors + [rest.divisor * weighting.weight(row.home)],
    divisor: rest.divisor * row.weight(row.home),
  }
}

proof fn mix_is_right<Place: Key + Copy + Owned, Transition: Key + Copy + Owned>(
  net: Net<Place, Transition>,
  quantities: [Quantity<Place>],
  rows: [Row<Place>],
  weighting: Weighting<Place>,
  count: Int,
) {
  require net.is_solved_by(rows, net.arcs.size), are_matched(quantities, rows)
  require 0 <= count <= rows.size,
    net.admits(weighting, net.arcs.size),
    avoids_homes(weighting, rows[count..])
  decreases count
  claim mix_for(weighting, rows, count).divisor > 0
  claim every place: Place {
    mix_for(weighting, rows, count).divisor * weighting.weight(place)
      == mixed(quantities, mix_for(weighting, rows, count).factors, place)
  }

  if count > 0 {
    row = rows[count - 1]
    rest = weighting.cleared_by(row.weighting(), row.home)
    admits_cleared_by(net, net.arcs.size, weighting, row)
    mix_is_right(net, quantities, rows, rest, count - 1)
  }
}

proof fn solution_is_complete<Place: Key + Copy + Owned, Transition: Key + Copy + Owned>(
  net: Net<Place, Transition>,
  quantities: [Quantity<Place>],
  rows: [Row<Place>],
  wanted: Quantity<Place>,
) {
  require net.is_solved_by(rows, net.arcs.size), are_matched(quantities, rows)
  require net.balances(wanted), net.has_places_for(wanted)
  claim wanted.is_mix_of(quantities)

  balances_if_kept(net, wanted, wanted.weighting())
  mix_is_right(net, quantities, rows, wanted.weighting(), rows.size)
}
