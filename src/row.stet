// One row of the elimination: a weight for each place, with no limit on its size.

import big { Integer, Nat }
import ./divisors { Factor, divided, divides, gcd }
import ./marking { Marking }
import ./weighting { Recipe, Term, Weighting }

// Zeros are left out of a row.
type Weight = Integer where not it.is_zero()

// The row began by counting only the tokens in `home`.
pub type Row<Place: Key + Copy + Owned> {
  pub readonly weights: Map<Place, Weight>,
  pub readonly home: Place,
}

// Makes the row that counts just one place's tokens.
pub fn Row.of_place(place: Place) -> Row<Place> {
  claim result.home == place and result.weighting().is_in_lowest_terms()
  claim every each: Place {
    result.weight(each) == if each == place { 1 } else { 0 }
  }

  Row { weights: Map.of_pairs([(place, Weight(Integer.from_int(1)))]), home: place }
}

// Returns a copy that takes only the room that it needs. A plain copy of a Map keeps an index for
// as many entries as it ever had.
pub fn Row.compact_copy(self) -> Row<Place> {
  claim result.is_copy_of(self)

  var weights = Map<Place, Weight>()
  for at in 0..@weights.size {
    invariant identical(weights.entry_list(), @weights.entry_list()[..at])

    weights[@weights.key_at(at)] = @weights.value_at(at)
  }

  Row { weights, home: @home }
}

// Replaces one place's weight.
pub fn Row.set(edit self, place: Place, weight: Int) {
  claim @home == old @home
  claim every each: Place {
    @weight(each) == if each == place { weight } else { (old self).weight(each) }
  }

  if weight == 0 { @weights.swap_remove(place) } else { @weights[place] = Integer.from_int(weight) }
}

pub fn Row.set_home(edit self, place: Place) {
  claim @home == place and identical(@weights, old @weights)
  claim identical(@weighting(), (old self).weighting())

  @home = place
}

// Returns one place's weight.
pub fn Row.get(self, place: Place) -> Integer {
  claim result.value() == @weight(place)

  if @weights.get(place) is some(weight) { weight } else { Integer.from_int(0) }
}

// Returns -1, 0 or 1, as a place's weight is negative, 0 or positive.
pub fn Row.sign(self, place: Place) -> Int {
  claim (result > 0) == (@weight(place) > 0) and (result < 0) == (@weight(place) < 0)

  if @weights.get(place) is some(weight) { weight.sign() } else { 0 }
}

// Returns how much a transition changes the row's total.
pub fn Row.imbalance(self, inputs: Marking<Place>, outputs: Marking<Place>) -> Integer {
  claim result.value() == @weighting().imbalance(inputs, outputs)

  @total(outputs).sub(@total(inputs))
}

fn Row.total(self, marking: Marking<Place>) -> Integer {
  claim result.value() == @weighting().value_in(marking)

  var total = Integer.from_int(0)
  for at in 0..marking.counts.size {
    invariant total.value()
      == marking.counts.entry_list()[..at].sum(held => held.value * @weighting().weight(held.key))

    if @weights.get(marking.counts.key_at(at)) is some(weight) {
      total = total.add(weight.mul_int(marking.counts.value_at(at)))
    }
  }

  total
}

// Combines this row with the pivot so that their imbalances, which aren't 0, cancel out.
pub fn Row.cancel(edit self, imbalance: Integer, pivot: Row<Place>, pivot_imbalance: Integer) {
  require not pivot_imbalance.is_zero()
  claim if (old self).weight(old @home) > 0
      and (pivot.weight(old @home) == 0
        or (pivot.weight(old @home) > 0 and pivot_imbalance.value() < 0 < imbalance.value())) {
    @cancels(old self, imbalance.value(), pivot, pivot_imbalance.value())
      and @weighting().is_in_lowest_terms()
  }

  spec earlier = self
  common = gcd(imbalance.magnitude, pivot_imbalance.magnitude)
  proof divisors.divides_product(Factor { value: common.value() }.value, 1, common.value())
  own_factor = divided(pivot_imbalance.abs(), common)
  pivot_factor = divided(imbalance.mul_int(-pivot_imbalance.sign()), common)
  prove pivot_factor.value() * common.value() == imbalance.value() * -pivot_imbalance.sign()
  if own_factor.to_int() != 1 { @multiply(own_factor) }
  @add_multiple(pivot, pivot_factor)
  prove if pivot_imbalance.value() < 0 < imbalance.value() { pivot_factor.value() > 0 }
  prove own_factor.value() > 0
  prove if earlier.weight(@home) > 0 and pivot_factor.value() * pivot.weight(@home) >= 0 {
    @weight(@home) > 0
  }

  prove common.value()
      * (own_factor.value() * imbalance.value() + pivot_factor.value() * pivot_imbalance.value())
    == 0
  scale = @reduce()

  spec recipe = Recipe {
    scale: scale.value(),
    own: own_factor.value(),
    other: pivot_factor.value(),
  }

  prove @weighting().is_made_by(recipe, earlier.weighting(), pivot.weighting())
}

fn Row.multiply(edit self, factor: Integer) {
  require not factor.is_zero()
  claim @home == old @home
  claim every place: Place { @weight(place) == factor.value() * (old self).weight(place) }

  for _, edit weight in @weights { weight = weight.mul(factor) }
}

fn Row.add_multiple(edit self, other: Row<Place>, factor: Integer) {
  claim @home == old @home
  claim every place: Place {
    @weight(place) == (old self).weight(place) + factor.value() * other.weight(place)
  }

  for place, weight in other.weights {
    invariant every each: Place {
      @weight(each)
        == (old self).weight(each)
          + if _rest.has(each) { 0 } else { factor.value() * other.weight(each) }
    }

    term = weight.mul(factor)
    sum = if @weights.get(place) is some(own) { own.add(term) } else { term }
    if sum.is_zero() { @weights.swap_remove(place) } else { @weights[place] = sum }
  }
}

// Returns the weights' greatest common divisor.
fn Row.common_factor(self) -> Nat {
  claim every factor: Factor {
    divides(factor.value, result.value()) == @is_divisible_by(factor.value)
  }

  claim @is_divisible_by(result.value())

  var common = Nat.from_u64(0)
  for at in 0..@weights.size {
    invariant every factor: Factor {
      divides(factor.value, common.value())
        == every done in 0..at { divides(factor.value, @weights.value_at(done).value()) }
    }

    weight = @weights.value_at(at)
    prove every factor: Factor {
      divides(factor.value, weight.value()) == divides(factor.value, weight.magnitude.value())
    }

    common = gcd(weight.magnitude, common)
    if common.to_u64() == 1 { break }
  }

  // It divides itself, and so it divides every weight.
  proof divisors.divides_product(Factor { value: common.value() }.value, 1, common.value())

  common
}

// Divides the weights by their greatest common divisor, and returns that.
fn Row.reduce(edit self) -> Nat {
  claim @home == old @home
  claim every place: Place { result.value() * @weight(place) == (old self).weight(place) }
  claim if result.value() > 0 { @weighting().is_in_lowest_terms() }

  spec earlier = self
  factor = @common_factor()
  if factor.to_u64() != 1 {
    for _, edit weight in @weights { weight = divided(weight, factor) }
  }

  proof if factor.value() > 0 { leaves_lowest_terms(self, earlier, factor.value()) }
  factor
}

pub spec fn Row.weight(self, place: Place) -> Int {
  if @weights.get(place) is some(weight) { weight.value() } else { 0 }
}

pub spec fn Row.weighting(self) -> Weighting<Place> {
  opaque

  claim every place: Place { result.weight(place) == @weight(place) }

  Weighting {
    terms: @weights.entry_list()
      .map(entry => Term { place: entry.key, weight: entry.value.value() }),
  }
}

pub spec fn Row.is_copy_of(self, other: Row<Place>) -> Bool {
  @home == other.home
    and identical(@weighting(), other.weighting())
    and every place: Place { @weight(place) == other.weight(place) }
}

spec fn Row.is_divisible_by(self, factor: Int) -> Bool {
  every _, weight in @weights { divides(factor, weight.value()) }
}

// Whether this is a blend of an earlier row and a pivot, in which these two amounts cancel out.
pub spec fn Row.cancels(
  self,
  earlier: Row<Place>,
  amount: Int,
  pivot: Row<Place>,
  pivot_amount: Int,
) -> Bool {
  opaque

  @home == earlier.home and any recipe: Recipe {
    recipe.scale > 0
      and recipe.own > 0
      and recipe.own * amount + recipe.other * pivot_amount == 0
      and @weighting().is_made_by(recipe, earlier.weighting(), pivot.weighting())
  }
}

// If a factor were left, it would make a common divisor that's greater than the greatest.
proof fn leaves_lowest_terms<Place: Key + Copy + Owned>(
  row: Row<Place>,
  earlier: Row<Place>,
  greatest: Int,
) {
  require greatest > 0, every place: Place { greatest * row.weight(place) == earlier.weight(place) }
  require every factor: Factor {
    if earlier.is_divisible_by(factor.value) { divides(factor.value, greatest) }
  }

  claim row.weighting().is_in_lowest_terms()

  prove every factor: Factor {
    if factor.value > 1 {
      any place: Place { not divides(factor.value, row.weighting().weight(place)) }
    }
  } by {
    greater = Factor { value: factor.value * greatest }

    // That's too large to divide the greatest, so there's some weight that it doesn't divide.
    divisors.multiple_is_no_factor(factor.value, greatest)
    prove not earlier.is_divisible_by(greater.value)
    prove every place, weight in earlier.weights {
      if not divides(greater.value, weight.value()) {
        not divides(factor.value, row.weighting().weight(place))
      }
    } by {
      divisors.divides_scaled(factor.value, row.weighting().weight(place), greatest, weight.value())
    }
  }
}
