// Why elimination ends with a basis of the conserved quantities. None of this is compiled.

part of petri

// Whether none of the first `done` transitions changes a weighted total.
spec fn Net.keeps(self, weighting: Weighting<Place>, done: Int) -> Bool {
  every step in 0..min(done, @arcs.size) {
    weighting.imbalance(@arcs.value_at(step).inputs, @arcs.value_at(step).outputs) == 0
  }
}

// Whether a weighting only counts the net's places, and the first `done` transitions keep it.
spec fn Net.admits(self, weighting: Weighting<Place>, done: Int) -> Bool {
  @keeps(weighting, done)
    and every place: Place { @has_place(place) or weighting.weight(place) == 0 }
}

proof fn admits_blend<Place: Key + Copy + Owned, Transition: Key + Copy + Owned>(
  net: Net<Place, Transition>,
  done: Int,
  blend: Weighting<Place>,
  recipe: Recipe,
  first: Weighting<Place>,
  second: Weighting<Place>,
) {
  require net.admits(first, done), net.admits(second, done)
  require blend.is_made_by(recipe, first, second), recipe.scale != 0
  claim net.admits(blend, done)

  prove every step in 0..min(done, net.arcs.size) {
    blend.imbalance(net.arcs.value_at(step).inputs, net.arcs.value_at(step).outputs) == 0
  } by {
    arcs = net.arcs.value_at(step)
    weightings.imbalance_is_linear(blend, recipe, first, second, arcs.inputs, arcs.outputs)
  }
}

proof fn admits_cleared<Place: Key + Copy + Owned, Transition: Key + Copy + Owned>(
  net: Net<Place, Transition>,
  step: Int,
  row: Row<Place>,
  earlier: Row<Place>,
  pivot: Row<Place>,
) {
  require 0 <= step < net.arcs.size
  require net.admits(earlier.weighting(), step), net.admits(pivot.weighting(), step)
  require elimination.is_cleared(
    row,
    earlier,
    pivot,
    net.arcs.value_at(step).inputs,
    net.arcs.value_at(step).outputs,
  )
  claim net.admits(row.weighting(), step + 1)

  arcs = net.arcs.value_at(step)
  prove every recipe: Recipe {
    if recipe.scale > 0
        and recipe.own * earlier.weighting().imbalance(arcs.inputs, arcs.outputs)
            + recipe.other * pivot.weighting().imbalance(arcs.inputs, arcs.outputs)
          == 0
        and row.weighting().is_made_by(recipe, earlier.weighting(), pivot.weighting()) {
      net.admits(row.weighting(), step + 1)
    }
  } by {
    admits_blend(net, step, row.weighting(), recipe, earlier.weighting(), pivot.weighting())
    weightings.imbalance_is_linear(
      row.weighting(),
      recipe,
      earlier.weighting(),
      pivot.weighting(),
      arcs.inputs,
      arcs.outputs,
    )
  }
}

// Whether the rows are right for the first `done` transitions.
spec fn Net.is_solved_by(self, rows: [Row<Place>], done: Int) -> Bool {
  elimination.is_echelon(rows) and every row in rows { @admits(row.weighting(), done) }
}

proof fn stays_solved<Place: Key + Copy + Owned, Transition: Key + Copy + Owned>(
  net: Net<Place, Transition>,
  step: Int,
  rows: [Row<Place>],
  earlier: [Row<Place>],
) {
  require 0 <= step < net.arcs.size, net.is_solved_by(earlier, step), elimination.is_echelon(rows)
  require elimination.follows(
    rows,
    earlier,
    net.arcs.value_at(step).inputs,
    net.arcs.value_at(step).outputs,
  )
  claim net.is_solved_by(rows, step + 1)

  arcs = net.arcs.value_at(step)
  prove every pivot in 0..earlier.size {
    if elimination.is_pivoted(rows, earlier, pivot, arcs.inputs, arcs.outputs) {
      net.is_solved_by(rows, step + 1)
    }
  } by {
    prove every at, row in rows { net.admits(row.weighting(), step + 1) } by {
      admits_cleared(net, step, row, earlier[if at < pivot { at } else { at + 1 }], earlier[pivot])
    }
  }
}

// Whether a quantity has a weighting's weights.
spec fn Quantity.matches(self, weighting: Weighting<Place>) -> Bool {
  every place: Place { @weight(place) == weighting.weight(place) }
}

proof fn balances_if_kept<Place: Key + Copy + Owned, Transition: Key + Copy + Owned>(
  net: Net<Place, Transition>,
  quantity: Quantity<Place>,
  weighting: Weighting<Place>,
) {
  require quantity.matches(weighting)
  claim net.balances(quantity) == net.keeps(weighting, net.arcs.size)

  prove every step in 0..net.arcs.size {
    weighting.imbalance(net.arcs.value_at(step).inputs, net.arcs.value_at(step).outputs)
      == quantity.value_in(net.arcs.value_at(step).outputs)
        - quantity.value_in(net.arcs.value_at(step).inputs)
  } by {
    either_order(quantity, net.arcs.value_at(step).inputs)
    either_order(quantity, net.arcs.value_at(step).outputs)
  }
}
