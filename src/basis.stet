// Why the rows that elimination ends with are a basis in a user's terms: independent, complete and
// each as simple as it can be. None of this is compiled.

part of petri

// Whether none of the first `done` transitions changes a weighted total.
spec fn Net.keeps(self, weighting: Weighting<Place>, done: Int) -> Bool {
  every step in 0..min(done, @arcs.size) {
    weighting.imbalance(@arcs.value_at(step).inputs, @arcs.value_at(step).outputs) == 0
  }
}

Net<Place, Transition> is Equations<Place> {
  // Whether a weighting only counts the net's places, and the first `done` transitions keep it.
  spec fn admits(self, total: Weighting<Place>, done: Int) -> Bool {
    @keeps(total, done) and every place: Place { @has_place(place) or total.weight(place) == 0 }
  }

  spec fn admits_blend(
    self,
    done: Int,
    blend: Weighting<Place>,
    recipe: Recipe,
    first: Weighting<Place>,
    second: Weighting<Place>,
  ) -> Bool {
    require @admits(first, done), @admits(second, done)
    require blend.is_made_by(recipe, first, second), recipe.scale > 0
    claim result and @admits(blend, done)

    prove every step in 0..min(done, @arcs.size) {
      blend.imbalance(@arcs.value_at(step).inputs, @arcs.value_at(step).outputs) == 0
    } by {
      arcs = @arcs.value_at(step)
      weightings.imbalance_is_linear(blend, recipe, first, second, arcs.inputs, arcs.outputs)
    }

    true
  }
}

// A weighting that counts fewer places than a row avoids the other rows' homes, so it's in
// proportion to that row. It lacks one of the row's places, so it lacks them all.
proof fn row_is_elementary<Place: Key + Copy + Owned, Transition: Key + Copy + Owned>(
  net: Net<Place, Transition>,
  rows: [Row<Place>],
  at: Int,
) {
  require is_basis(net, rows, net.arcs.size), 0 <= at < rows.size
  claim net.is_elementary(rows[at].weighting())

  prove every other: Weighting<Place> {
    if net.admits(other, net.arcs.size) and other.counts_fewer_than(rows[at].weighting()) {
      other.is_zero()
    }
  } by {
    echelon.is_in_proportion(net, net.arcs.size, rows, at, other)
    prove other.weight(rows[at].home) == 0
  }
}

proof fn is_elementary_too<Place: Key + Copy + Owned, Transition: Key + Copy + Owned>(
  net: Net<Place, Transition>,
  same: Weighting<Place>,
  weighting: Weighting<Place>,
) {
  require net.is_elementary(weighting),
    every place: Place { same.weight(place) == weighting.weight(place) }
  claim net.is_elementary(same)
}

// Whether a quantity has a weighting's weights.
spec fn Quantity.matches(self, weighting: Weighting<Place>) -> Bool {
  every place: Place { @weight(place) == weighting.weight(place) }
}

proof fn balances_if_kept<Place: Key + Copy + Owned, Transition: Key + Copy + Owned>(
  net: Net<Place, Transition>,
  quantity: Quantity<Place>,
  weighting: Weighting<Place>,
) {
  require quantity.matches(weighting)
  claim net.balances(quantity) == net.keeps(weighting, net.arcs.size)

  prove every step in 0..net.arcs.size {
    weighting.imbalance(net.arcs.value_at(step).inputs, net.arcs.value_at(step).outputs)
      == quantity.value_in(net.arcs.value_at(step).outputs)
        - quantity.value_in(net.arcs.value_at(step).inputs)
  } by {
    either_order(quantity, net.arcs.value_at(step).inputs)

    // Both sides' totals have to be added up the other way.
    either_order(quantity, net.arcs.value_at(step).outputs)
  }
}

// Whether each quantity has the weights of the row at its position.
spec fn are_matched<Place: Key + Copy + Owned>(
  quantities: [Quantity<Place>],
  rows: [Row<Place>],
) -> Bool {
  quantities.size == rows.size
    and every at, quantity in quantities { quantity.matches(rows[at].weighting()) }
}

// At a row's home, a mix only has that row's part.
proof fn mix_at_home<Place: Key + Copy + Owned>(
  quantities: [Quantity<Place>],
  rows: [Row<Place>],
  factors: [Int],
  at: Int,
) {
  require is_echelon(rows), are_matched(quantities, rows)
  require factors.size <= rows.size, 0 <= at < rows.size
  decreases factors.size
  claim mixed(quantities, factors, rows[at].home)
    == if at < factors.size { factors[at] * rows[at].weight(rows[at].home) } else { 0 }

  if factors.size > 0 {
    mix_at_home(quantities, rows, factors[..factors.size - 1], at)
  }
}

proof fn echelon_is_independent<Place: Key + Copy + Owned>(
  quantities: [Quantity<Place>],
  rows: [Row<Place>],
) {
  require is_echelon(rows), are_matched(quantities, rows)
  claim are_independent(quantities)

  prove every mix: Mix {
    if mix.factors.size == quantities.size
        and every place: Place { mixed(quantities, mix.factors, place) == 0 } {
      every factor in mix.factors { factor == 0 }
    }
  } by {
    prove every at, factor in mix.factors { factor == 0 } by {
      mix_at_home(quantities, rows, mix.factors, at)
    }
  }
}

// Returns a mix of the first `count` rows that makes a weighting which avoids the later ones'
// homes. It clears the last of those rows' homes, and mixes what's left from the others.
spec fn mix_for<Place: Key + Copy + Owned>(
  weighting: Weighting<Place>,
  rows: [Row<Place>],
  count: Int,
) -> Mix {
  require count <= rows.size
  decreases count
  claim result.factors.size == max(count, 0)

  if count <= 0 { return Mix { factors: [], divisor: 1 } }
  row = rows[count - 1]
  rest = mix_for(weighting.cleared_by(row.weighting(), row.home), rows, count - 1)
  Mix {
    factors: rest.factors + [rest.divisor * weighting.weight(row.home)],
    divisor: rest.divisor * row.weight(row.home),
  }
}

proof fn mix_is_right<Place: Key + Copy + Owned, Transition: Key + Copy + Owned>(
  net: Net<Place, Transition>,
  quantities: [Quantity<Place>],
  rows: [Row<Place>],
  weighting: Weighting<Place>,
  count: Int,
) {
  require is_basis(net, rows, net.arcs.size), are_matched(quantities, rows)
  require 0 <= count <= rows.size,
    net.admits(weighting, net.arcs.size),
    echelon.avoids_homes(weighting, rows[count..])
  decreases count
  claim mix_for(weighting, rows, count).divisor > 0
  claim every place: Place {
    mix_for(weighting, rows, count).divisor * weighting.weight(place)
      == mixed(quantities, mix_for(weighting, rows, count).factors, place)
  }

  if count > 0 {
    row = rows[count - 1]
    rest = weighting.cleared_by(row.weighting(), row.home)
    echelon.admits_cleared_by(net, net.arcs.size, weighting, row.weighting(), row.home)
    mix_is_right(net, quantities, rows, rest, count - 1)
  }
}

proof fn solution_is_complete<Place: Key + Copy + Owned, Transition: Key + Copy + Owned>(
  net: Net<Place, Transition>,
  quantities: [Quantity<Place>],
  rows: [Row<Place>],
  wanted: Quantity<Place>,
) {
  require is_basis(net, rows, net.arcs.size), are_matched(quantities, rows)
  require net.balances(wanted), net.has_places_for(wanted)
  claim wanted.is_mix_of(quantities)

  balances_if_kept(net, wanted, wanted.weighting())
  mix_is_right(net, quantities, rows, wanted.weighting(), rows.size)
}
