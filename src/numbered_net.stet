// A net and its start, with the places numbered, and what its rules do to weighted totals.

import ./echelon { Equations }
import ./states { Rule, State }
import ./weighting { Recipe, Weighting }

pub data NumberedNet { rules: List<Rule>, start: State }
  where start.all(count => count <= u64(Int.max_value()))
    and rules.all(rule => rule.has_places_below(start.size))

// A total is written in columns. The first are the places, and have their weights. After those,
// each rule has a column for how much it lowers the total. This one has its value at the start.
pub const value_column = -1

pub fn NumberedNet.is_place(self, column: Int) -> Bool { 0 <= column < @start.size }

// A proof's own Ints have no limit, but a column's number has to fit in 64 bits.
pub spec fn is_column(column: Int) -> Bool { Int.min_value() <= column <= Int.max_value() }

// Numbers of any size, for each column.
pub type Columns = Weighting<Int>

// What a weight of 1 for a place adds to a column that isn't a place's.
pub spec fn NumberedNet.entry(self, place: Int, column: Int) -> Int {
  if column == value_column {
    @start.get(place) else 0
  } else if @rules.get(column - @start.size) is some(rule) {
    -rule.change(place)
  } else {
    0
  }
}

// What such a column should have, going by the weights.
pub spec fn NumberedNet.measure(self, total: Columns, column: Int) -> Int {
  opaque

  range_list(0, @start.size).sum(place => total.weight(place) * @entry(place, column))
}

pub NumberedNet is Equations<Int> {
  // Whether the other columns agree with the weights, and the first `done` rules change nothing.
  spec fn admits(self, total: Columns, done: Int) -> Bool {
    @is_consistent(total) and every column: Int {
      if @start.size <= column < @start.size + done { total.weight(column) == 0 }
    }
  }

  spec fn admits_blend(
    self,
    done: Int,
    blend: Columns,
    recipe: Recipe,
    first: Columns,
    second: Columns,
  ) -> Bool {
    require @admits(first, done), @admits(second, done)
    require blend.is_made_by(recipe, first, second), recipe.scale > 0
    claim result and @admits(blend, done)

    prove every column: Int {
      if not @is_place(column) { blend.weight(column) == @measure(blend, column) }
    } by {
      measure_is_linear(self, column, blend, recipe, first, second)
    }

    true
  }
}

pub spec fn NumberedNet.is_consistent(self, total: Columns) -> Bool {
  opaque

  every column: Int {
    @is_place(column) or total.weight(column) == @measure(total, column)
  }
}

// The same weights, with the other columns filled in.
pub spec fn NumberedNet.completed(self, weights: Columns) -> Columns {
  opaque

  claim every place in 0..@start.size { result.weight(place) == weights.weight(place) }
  claim @is_consistent(result)

  end = @start.size + @rules.size
  total = @filled_in(weights, end)
  prove every column: Int { @measure(total, column) == @measure(weights, column) }
  prove every column: Int {
    value_column <= column < end or @measure(weights, column) == 0
  }

  total
}

spec fn NumberedNet.filled_in(self, weights: Columns, end: Int) -> Columns {
  opaque

  require end <= @start.size + @rules.size
  decreases end - value_column
  claim every column: Int {
    result.weight(column)
      == if value_column <= column < end { @number_for(weights, column) } else { 0 }
  }

  if end <= value_column { return Weighting { terms: [] } }
  @filled_in(weights, end - 1).plus(end - 1, @number_for(weights, end - 1))
}

spec fn NumberedNet.number_for(self, weights: Columns, column: Int) -> Int {
  if 0 <= column < @start.size { weights.weight(column) } else { @measure(weights, column) }
}

// From an empty start, a conserved total has nothing in its other columns.
pub proof fn only_weights_are_left(net: NumberedNet, total: Columns) {
  require net.admits(total, net.rules.size), every count in net.start { count == 0 }
  claim every column: Int { net.is_place(column) or total.weight(column) == 0 } by {
    if column < 0 or column >= net.start.size + net.rules.size {
      prove net.measure(total, column) == 0
    }
  }
}

proof fn measure_is_linear(
  net: NumberedNet,
  column: Int,
  blend: Columns,
  recipe: Recipe,
  first: Columns,
  second: Columns,
) {
  require blend.is_made_by(recipe, first, second)
  claim recipe.scale * net.measure(blend, column)
    == recipe.own * net.measure(first, column) + recipe.other * net.measure(second, column)

  measure_scales(net, column, blend, recipe.scale)
  measure_scales(net, column, first, recipe.own)
  measure_scales(net, column, second, recipe.other)
  prove every place in range_list(0, net.start.size) {
    recipe.scale * blend.weight(place) * net.entry(place, column)
      == recipe.own * first.weight(place) * net.entry(place, column)
        + recipe.other * second.weight(place) * net.entry(place, column)
  }
}

proof fn measure_scales(net: NumberedNet, column: Int, total: Columns, factor: Int) {
  claim factor * net.measure(total, column) == range_list(0, net.start.size)
    .sum(place => factor * total.weight(place) * net.entry(place, column))

  sum_scaled(
    range_list(0, net.start.size),
    factor,
    place => total.weight(place) * net.entry(place, column),
    place => factor * total.weight(place) * net.entry(place, column),
  )
}
