// Weights of any size, for proofs about conserved quantities. None of this is compiled.

import ./divisors { Factor, divides }
import ./marking { Marking }

pub spec data Term<Place: Key + Copy + Owned> { place: Place, weight: Int }

// A whole weight for each place, or for each of a ledger's columns. Terms for the same one add up.
pub spec data Weighting<Place: Key + Copy + Owned> { terms: List<Term<Place>> }

pub spec fn Weighting.weight(self, place: Place) -> Int {
  opaque

  @terms.sum(term => if term.place == place { term.weight } else { 0 })
}

pub spec fn Weighting.value_in(self, marking: Marking<Place>) -> Int {
  marking.counts.entry_list().sum(held => held.value * @weight(held.key))
}

// How much a transition changes the weighted total.
pub spec fn Weighting.imbalance(self, inputs: Marking<Place>, outputs: Marking<Place>) -> Int {
  opaque

  @value_in(outputs) - @value_in(inputs)
}

// The factors in "scale * blend == own * first + other * second".
pub spec data Recipe { scale: Int, own: Int, other: Int }

pub spec fn Weighting.is_made_by(
  self,
  recipe: Recipe,
  first: Weighting<Place>,
  second: Weighting<Place>,
) -> Bool {
  every place: Place {
    recipe.scale * @weight(place)
      == recipe.own * first.weight(place) + recipe.other * second.weight(place)
  }
}

pub spec fn Weighting.is_zero(self) -> Bool {
  every place: Place { @weight(place) == 0 }
}

// Whether no number above 1 divides all of the weights.
pub spec fn Weighting.is_in_lowest_terms(self) -> Bool {
  opaque

  every factor: Factor {
    factor.value <= 1 or any place: Place { not divides(factor.value, @weight(place)) }
  }
}

// Whether this counts only places that another one does, and not all of those.
pub spec fn Weighting.counts_fewer_than(self, other: Weighting<Place>) -> Bool {
  (every place: Place { @weight(place) == 0 or other.weight(place) != 0 })
    and any place: Place { @weight(place) == 0 and other.weight(place) != 0 }
}

// Adds to one place's weight.
pub spec fn Weighting.plus(self, place: Place, weight: Int) -> Weighting<Place> {
  opaque

  claim every each: Place {
    result.weight(each) == @weight(each) + if each == place { weight } else { 0 }
  }

  Weighting { terms: @terms + [Term { place, weight }] }
}

// Takes a multiple of `other` from a multiple of this weighting, so that one place has no weight.
pub spec fn Weighting.cleared_by(self, other: Weighting<Place>, place: Place) -> Weighting<Place> {
  opaque

  claim every each: Place {
    result.weight(each) == other.weight(place) * @weight(each) - @weight(place) * other.weight(each)
  }

  Weighting { terms: @times(other.weight(place)).terms + other.times(-@weight(place)).terms }
}

spec fn Weighting.times(self, factor: Int) -> Weighting<Place> {
  opaque

  decreases @terms.size
  claim every place: Place { result.weight(place) == factor * @weight(place) }

  last = @terms.last() else return self
  earlier = Weighting { terms: @terms[..@terms.size - 1] }
  Weighting { terms: earlier.times(factor).terms + [Term { ..last, weight: factor * last.weight }] }
}

// A blend's imbalance is the same blend of its parts' imbalances.
pub proof fn imbalance_is_linear<Place: Key + Copy + Owned>(
  blend: Weighting<Place>,
  recipe: Recipe,
  first: Weighting<Place>,
  second: Weighting<Place>,
  inputs: Marking<Place>,
  outputs: Marking<Place>,
) {
  require blend.is_made_by(recipe, first, second)
  claim recipe.scale * blend.imbalance(inputs, outputs)
    == recipe.own * first.imbalance(inputs, outputs)
      + recipe.other * second.imbalance(inputs, outputs)

  // The value on each side of the transition is linear, so their difference is.
  value_is_linear(blend, recipe, first, second, inputs)

  // The same goes for the other side.
  value_is_linear(blend, recipe, first, second, outputs)
}

proof fn value_is_linear<Place: Key + Copy + Owned>(
  blend: Weighting<Place>,
  recipe: Recipe,
  first: Weighting<Place>,
  second: Weighting<Place>,
  marking: Marking<Place>,
) {
  require blend.is_made_by(recipe, first, second)
  claim recipe.scale * blend.value_in(marking)
    == recipe.own * first.value_in(marking) + recipe.other * second.value_in(marking)

  held = marking.counts.entry_list()
  sum_scaled(
    held,
    recipe.scale,
    each => each.value * blend.weight(each.key),
    each => each.value * (recipe.scale * blend.weight(each.key)),
  )
  sum_scaled(
    held,
    recipe.own,
    each => each.value * first.weight(each.key),
    each => each.value * (recipe.own * first.weight(each.key)),
  )
  sum_scaled(
    held,
    recipe.other,
    each => each.value * second.weight(each.key),
    each => each.value * (recipe.other * second.weight(each.key)),
  )
  prove every each in held {
    each.value * (recipe.scale * blend.weight(each.key))
      == each.value * (recipe.own * first.weight(each.key))
        + each.value * (recipe.other * second.weight(each.key))
  }
}
