// One row of an elimination: a weight for each column, with no limit on its size.
//
// For the conserved quantities, the columns are the user's places. A Ledger's are the places'
// numbers, and then others for the rules and for its value at the start.

import big { Integer, Nat }
import ./divisors { Factor, divided, divides, gcd }
import ./marking { Marking }
import ./weighting { Recipe, Term, Weighting }

// Zeros are left out of a row.
type Weight = Integer where not it.is_zero()

// A row's `home` is a column where its weight is positive, and in a basis no other row has that
// column. It starts as the one place that the row counts, and the simplex method moves it.
pub type Row<Column: Key + Copy + Owned> {
  pub readonly weights: Map<Column, Weight>,
  pub readonly home: Column,
}

// Makes the row that counts just one place's tokens.
pub fn Row.of_place(place: Column) -> Row<Column> {
  claim result.home == place and result.weighting().is_in_lowest_terms()
  claim every each: Column {
    result.weight(each) == if each == place { 1 } else { 0 }
  }

  Row { weights: Map.of_pairs([(place, Weight(Integer.from_int(1)))]), home: place }
}

// Returns a copy that takes only the room that it needs. A plain copy of a Map keeps an index for
// as many entries as it ever had.
pub fn Row.compact_copy(self) -> Row<Column> {
  claim result.is_copy_of(self)

  var weights = Map<Column, Weight>()
  for at in 0..@weights.size {
    invariant identical(weights.entry_list(), @weights.entry_list()[..at])

    weights[@weights.key_at(at)] = @weights.value_at(at)
  }

  Row { weights, home: @home }
}

// Replaces one column's weight.
pub fn Row.set(edit self, column: Column, weight: Int) {
  claim @home == old @home
  claim every each: Column {
    @weight(each) == if each == column { weight } else { (old self).weight(each) }
  }

  if weight == 0 {
    @weights.swap_remove(column)
  } else {
    @weights[column] = Integer.from_int(weight)
  }
}

pub fn Row.set_home(edit self, column: Column) {
  claim @home == column and identical(@weights, old @weights)
  claim identical(@weighting(), (old self).weighting())

  @home = column
}

// Returns one column's weight.
pub fn Row.get(self, column: Column) -> Integer {
  claim result.value() == @weight(column)

  if @weights.get(column) is some(weight) { weight } else { Integer.from_int(0) }
}

// Returns -1, 0 or 1, as a column's weight is negative, 0 or positive.
pub fn Row.sign(self, column: Column) -> Int {
  claim (result > 0) == (@weight(column) > 0) and (result < 0) == (@weight(column) < 0)

  if @weights.get(column) is some(weight) { weight.sign() } else { 0 }
}

// Returns how much a transition changes the row's total.
pub fn Row.imbalance(self, inputs: Marking<Column>, outputs: Marking<Column>) -> Integer {
  claim result.value() == @weighting().imbalance(inputs, outputs)

  @total(outputs).sub(@total(inputs))
}

fn Row.total(self, marking: Marking<Column>) -> Integer {
  claim result.value() == @weighting().value_in(marking)

  var total = Integer.from_int(0)
  for at in 0..marking.counts.size {
    invariant total.value()
      == marking.counts.entry_list()[..at].sum(held => held.value * @weighting().weight(held.key))

    if @weights.get(marking.counts.key_at(at)) is some(weight) {
      total = total.add(weight.mul_int(marking.counts.value_at(at)))
    }
  }

  total
}

// Combines this row with the pivot so that their imbalances, which aren't 0, cancel out.
pub fn Row.cancel(edit self, imbalance: Integer, pivot: Row<Column>, pivot_imbalance: Integer) {
  require not pivot_imbalance.is_zero()
  claim if (old self).weight(old @home) > 0
      and (pivot.weight(old @home) == 0
        or (pivot.weight(old @home) > 0 and pivot_imbalance.value() < 0 < imbalance.value())) {
    @cancels(old self, imbalance.value(), pivot, pivot_imbalance.value())
      and @weighting().is_in_lowest_terms()
  }

  spec earlier = self
  common = gcd(imbalance.magnitude, pivot_imbalance.magnitude)
  proof divisors.divides_product(Factor { value: common.value() }.value, 1, common.value())
  own_factor = divided(pivot_imbalance.abs(), common)
  pivot_factor = divided(imbalance.mul_int(-pivot_imbalance.sign()), common)
  prove pivot_factor.value() * common.value() == imbalance.value() * -pivot_imbalance.sign()
  if own_factor.to_int() != 1 { @multiply(own_factor) }
  @add_multiple(pivot, pivot_factor)
  prove if pivot_imbalance.value() < 0 < imbalance.value() { pivot_factor.value() > 0 }
  prove own_factor.value() > 0
  prove if earlier.weight(@home) > 0 and pivot_factor.value() * pivot.weight(@home) >= 0 {
    @weight(@home) > 0
  }

  prove common.value()
      * (own_factor.value() * imbalance.value() + pivot_factor.value() * pivot_imbalance.value())
    == 0
  scale = @reduce()

  spec recipe = Recipe {
    scale: scale.value(),
    own: own_factor.value(),
    other: pivot_factor.value(),
  }

  prove @weighting().is_made_by(recipe, earlier.weighting(), pivot.weighting())
}

fn Row.multiply(edit self, factor: Integer) {
  require not factor.is_zero()
  claim @home == old @home
  claim every column: Column {
    @weight(column) == factor.value() * (old self).weight(column)
  }

  for _, edit weight in @weights { weight = weight.mul(factor) }
}

fn Row.add_multiple(edit self, other: Row<Column>, factor: Integer) {
  claim @home == old @home
  claim every column: Column {
    @weight(column) == (old self).weight(column) + factor.value() * other.weight(column)
  }

  for column, weight in other.weights {
    invariant every each: Column {
      @weight(each)
        == (old self).weight(each)
          + if _rest.has(each) { 0 } else { factor.value() * other.weight(each) }
    }

    term = weight.mul(factor)
    sum = if @weights.get(column) is some(own) { own.add(term) } else { term }
    if sum.is_zero() { @weights.swap_remove(column) } else { @weights[column] = sum }
  }
}

// Returns the weights' greatest common divisor.
fn Row.common_factor(self) -> Nat {
  claim every factor: Factor {
    divides(factor.value, result.value()) == @is_divisible_by(factor.value)
  }

  claim @is_divisible_by(result.value())

  var common = Nat.from_u64(0)
  for at in 0..@weights.size {
    invariant every factor: Factor {
      divides(factor.value, common.value())
        == every done in 0..at { divides(factor.value, @weights.value_at(done).value()) }
    }

    weight = @weights.value_at(at)
    prove every factor: Factor {
      divides(factor.value, weight.value()) == divides(factor.value, weight.magnitude.value())
    }

    common = gcd(weight.magnitude, common)
    if common.to_u64() == 1 { break }
  }

  // It divides itself, and so it divides every weight.
  proof divisors.divides_product(Factor { value: common.value() }.value, 1, common.value())

  common
}

// Divides the weights by their greatest common divisor, and returns that.
fn Row.reduce(edit self) -> Nat {
  claim @home == old @home
  claim every column: Column {
    result.value() * @weight(column) == (old self).weight(column)
  }

  claim if result.value() > 0 { @weighting().is_in_lowest_terms() }

  spec earlier = self
  factor = @common_factor()
  if factor.to_u64() != 1 {
    for _, edit weight in @weights { weight = divided(weight, factor) }
  }

  proof if factor.value() > 0 { leaves_lowest_terms(self, earlier, factor.value()) }
  factor
}

pub spec fn Row.weight(self, column: Column) -> Int {
  if @weights.get(column) is some(weight) { weight.value() } else { 0 }
}

pub spec fn Row.weighting(self) -> Weighting<Column> {
  opaque

  claim every column: Column { result.weight(column) == @weight(column) }

  Weighting {
    terms: @weights.entry_list()
      .map(entry => Term { place: entry.key, weight: entry.value.value() }),
  }
}

pub spec fn Row.is_copy_of(self, other: Row<Column>) -> Bool {
  @home == other.home
    and identical(@weighting(), other.weighting())
    and every column: Column { @weight(column) == other.weight(column) }
}

spec fn Row.is_divisible_by(self, factor: Int) -> Bool {
  every _, weight in @weights { divides(factor, weight.value()) }
}

// Whether this is a blend of an earlier row and a pivot, in which these two amounts cancel out.
pub spec fn Row.cancels(
  self,
  earlier: Row<Column>,
  amount: Int,
  pivot: Row<Column>,
  pivot_amount: Int,
) -> Bool {
  opaque

  @home == earlier.home and any recipe: Recipe {
    recipe.scale > 0
      and recipe.own > 0
      and recipe.own * amount + recipe.other * pivot_amount == 0
      and @weighting().is_made_by(recipe, earlier.weighting(), pivot.weighting())
  }
}

// If a factor were left, it would make a common divisor that's greater than the greatest.
proof fn leaves_lowest_terms<Column: Key + Copy + Owned>(
  row: Row<Column>,
  earlier: Row<Column>,
  greatest: Int,
) {
  require greatest > 0,
    every column: Column { greatest * row.weight(column) == earlier.weight(column) }
  require every factor: Factor {
    if earlier.is_divisible_by(factor.value) { divides(factor.value, greatest) }
  }

  claim row.weighting().is_in_lowest_terms()

  prove every factor: Factor {
    if factor.value > 1 {
      any column: Column { not divides(factor.value, row.weighting().weight(column)) }
    }
  } by {
    greater = Factor { value: factor.value * greatest }

    // That's too large to divide the greatest, so there's some weight that it doesn't divide.
    divisors.multiple_is_no_factor(factor.value, greatest)
    prove not earlier.is_divisible_by(greater.value)
    prove every column, weight in earlier.weights {
      if not divides(greater.value, weight.value()) {
        not divides(factor.value, row.weighting().weight(column))
      }
    } by {
      divisors.divides_scaled(
        factor.value,
        row.weighting().weight(column),
        greatest,
        weight.value(),
      )
    }
  }
}
