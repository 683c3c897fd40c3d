// Weighted totals of tokens, and which of them no firing can change.

part of petri

// A weighted total of tokens. A weight may be negative, and a place that's left out weighs 0.
pub data Quantity<Place: Key + Copy + Owned> { weights: Map<Place, Int> }

// A quantity's value in some marking doesn't fit in an Int.
pub data TotalOverflow {}

TotalOverflow is Shown {
  fn text(self) -> Text { "the weighted total is too large for an Int" }
}

// Returns what one token in a place adds to the total.
pub fn Quantity.weight(self, place: Place) -> Int { @weights.get(place) else 0 }

// Returns the quantity's value in a marking. It fails only if that value doesn't fit in an Int.
pub fn Quantity.total(self, marking: Marking<Place>) -> Int fails TotalOverflow {
  claim succeeds == (Int.min_value() <= @value_in(marking) <= Int.max_value())
  claim if succeeds { result == @value_in(marking) }

  @exact_total(marking).to_int() else fail TotalOverflow {}
}

// This goes through the marking and not the weights, since a transition usually has few arcs.
fn Quantity.exact_total(self, marking: Marking<Place>) -> big.Integer {
  claim result.value() == @value_in(marking)

  var total = big.Integer.from_int(0)
  for at in 0..marking.counts.size {
    invariant total.value()
      == marking.counts.entry_list()[..at].sum(held => held.value * @weight(held.key))

    if @weights.get(marking.counts.key_at(at)) is some(weight) {
      total = total.add(big.Integer.from_int(weight).mul_int(marking.counts.value_at(at)))
    }
  }

  proof either_order(self, marking)
  total
}

// Returns whether every transition consumes as much of a quantity as it produces. It fails at the
// first weight other than 0 whose place the net doesn't have.
pub fn Net.conserves(self, quantity: Quantity<Place>) -> Bool fails QueryError<Place> {
  claim succeeds == @has_places_for(quantity)
  claim if succeeds { result == @balances(quantity) }

  // A refusal gives a true reason, and no earlier weight is at fault.
  claim if fails :unknown_place(place) { quantity.weight(place) != 0 and not @has_place(place) }
  claim if fails :unknown_place(place) and quantity.weights.position(place) is some(at) {
    every earlier in quantity.weights.keys()[..at] {
      @has_place(earlier) or quantity.weight(earlier) == 0
    }
  }

  for place, weight in quantity.weights {
    if weight != 0 and not @has_place(place) { fail :unknown_place(place) }
  }

  for _, arcs in @arcs {
    if quantity.exact_total(arcs.inputs).compare(quantity.exact_total(arcs.outputs)) != 0 {
      return false
    }
  }

  true
}

// Returns a basis of the conserved quantities: none is a combination of the others, and every
// conserved quantity is a combination of them, perhaps with fractions. Each has whole weights with
// no common factor, in the order of `places`, and counts as few places as it can. It fails only if
// one of those weights doesn't fit in an Int.
pub fn Net.conserved_quantities(self) -> List<Quantity<Place>> fails Overflow<Place> {
  // The only recursion is in `big`, which halves very long numbers to multiply and divide them.
  claim never panics except ["deep recursion"]
  claim terminates

  // Each of them is conserved.
  claim if succeeds {
    every quantity in result { @balances(quantity) and @has_places_for(quantity) }
  }

  // None of them is a combination of the others, and none is missing.
  claim if succeeds { are_independent(result) }
  claim if succeeds {
    every wanted: Quantity<Place> {
      if @balances(wanted) and @has_places_for(wanted) { wanted.is_mix_of(result) }
    }
  }

  // Each is as simple as it can be. An overflow is only reported for a quantity that's just as
  // simple, and still has a weight at that place which doesn't fit.
  claim if succeeds {
    every quantity in result { @is_elementary(quantity.weighting()) }
  }

  claim if fails markings.Overflow(overflow) {
    any weighting: Weighting<Place> {
      @is_elementary(weighting)
        and not (Int.min_value() <= weighting.weight(overflow.place) <= Int.max_value())
    }
  }

  rows = @eliminate()
  var quantities = List<Quantity<Place>>()
  for done, row in rows {
    invariant quantities.size == done

    proof row_is_elementary(self, rows, done)
    quantities.push(@quantity_of(row))
  }

  prove every at, quantity in quantities {
    @balances(quantity) and @is_elementary(quantity.weighting())
  } by {
    is_elementary_too(self, quantity.weighting(), rows[at].weighting())
    balances_if_kept(self, quantity, rows[at].weighting())
  }

  proof echelon_is_independent(quantities, rows)
  prove every wanted: Quantity<Place> {
    if @balances(wanted) and @has_places_for(wanted) { wanted.is_mix_of(quantities) }
  } by {
    solution_is_complete(self, quantities, rows, wanted)
  }

  quantities
}

// Returns the basis, in numbers of any size.
fn Net.eliminate(self) -> List<Row<Place>> {
  claim is_basis(self, result, @arcs.size)

  var rows = @places().map(place => Row.of_place(place))
  for step in 0..@arcs.size {
    invariant is_basis(self, rows, step)

    spec earlier = rows
    arcs = @arcs.value_at(step)
    pivot = elimination.clear_imbalances(edit rows, arcs.inputs, arcs.outputs) else continue
    spec gauge = echelon.Gauge.imbalance(arcs.inputs, arcs.outputs)
    proof echelon.removal_leaves_basis(self, step, rows, earlier, pivot, gauge)
    _ = rows.remove(pivot)
  }

  rows
}

fn Net.quantity_of(self, row: Row<Place>) -> Quantity<Place> fails Overflow<Place> {
  require row.weights.all((place, _) => @has_place(place))
  claim if succeeds { result.matches(row.weighting()) }
  claim if fails markings.Overflow(overflow) {
    not (Int.min_value() <= row.weight(overflow.place) <= Int.max_value())
  }

  numbers = row.weights.keys().map(place => @number_of(place))
  ordered_quantity(
    @place_set,
    numbers,
    number => row.weights.get(@place_set.key_at(number))?.to_int(),
  )
}

fn Net.number_of(self, place: Place) -> Int {
  @place_set.position(place) else panic("a row only has the net's places")
}

// Returns the quantity that counts the places with these numbers, in the order of the places. Any
// other number is left out. `weight_of` returns none for a weight that doesn't fit in an Int.
fn ordered_quantity<Place: Key + Copy + Owned>(
  places: Set<Place>,
  numbers: [Int],
  weight_of: pure fn(Int) -> Int?,
) -> Quantity<Place> fails Overflow<Place> {
  var weights = Map<Place, Int>()
  sorted = numbers.sorted()
  for done, number in sorted {
    invariant every place, _ in weights { places.has(place) }
    invariant every each in 0..places.size {
      if sorted[..done].has(each) {
        weight_of(each) is some(weight) and weights.get(places.key_at(each)) == weight
      } else {
        not weights.has(places.key_at(each))
      }
    }

    if 0 <= number < places.size {
      place = places.key_at(number)
      weights[place] = weight_of(number) else fail Overflow { place }
    }
  }

  Quantity { weights }
}

// The sum of each weight times its place's tokens.
pub spec fn Quantity.value_in(self, marking: Marking<Place>) -> Int {
  @weights.entry_list().sum(term => term.value * marking.tokens(term.key))
}

// Whether each transition's inputs are worth the same as its outputs.
pub spec fn Net.balances(self, quantity: Quantity<Place>) -> Bool {
  every _, arcs in @arcs {
    quantity.value_in(arcs.inputs) == quantity.value_in(arcs.outputs)
  }
}

// Whether a quantity only counts the net's places.
pub spec fn Net.has_places_for(self, quantity: Quantity<Place>) -> Bool {
  every place: Place { @has_place(place) or quantity.weight(place) == 0 }
}

// Whether a weighting is conserved, and can't be made simpler: its weights have no common factor,
// and no conserved weighting counts just some of its places.
spec fn Net.is_elementary(self, weighting: Weighting<Place>) -> Bool {
  opaque

  @admits(weighting, @arcs.size)
    and weighting.is_in_lowest_terms()
    and every other: Weighting<Place> {
      if @admits(other, @arcs.size) and other.counts_fewer_than(weighting) { other.is_zero() }
    }
}

// The same weights, in numbers of any size.
spec fn Quantity.weighting(self) -> Weighting<Place> {
  opaque

  claim @matches(result)

  Weighting {
    terms: @weights.entry_list().map(entry => Term { place: entry.key, weight: entry.value }),
  }
}

// A fraction for each of some quantities, all over one divisor. The numbers may be of any size.
pub spec data Mix { factors: List<Int>, divisor: Int }

// A place's weight in the sum of each factor times its quantity.
pub spec fn mixed<Place: Key + Copy + Owned>(
  quantities: [Quantity<Place>],
  factors: [Int],
  place: Place,
) -> Int {
  require factors.size <= quantities.size

  last = factors.last() else return 0
  mixed(quantities, factors[..factors.size - 1], place)
    + last * quantities[factors.size - 1].weight(place)
}

// Whether the quantities only add up to nothing when all of their factors are 0.
pub spec fn are_independent<Place: Key + Copy + Owned>(quantities: [Quantity<Place>]) -> Bool {
  every mix: Mix {
    if mix.factors.size == quantities.size
        and every place: Place { mixed(quantities, mix.factors, place) == 0 } {
      every factor in mix.factors { factor == 0 }
    }
  }
}

// Whether a quantity is a combination of others, perhaps with fractions.
pub spec fn Quantity.is_mix_of(self, others: [Quantity<Place>]) -> Bool {
  any mix: Mix { @is_made_by(mix, others) }
}

pub spec fn Quantity.is_made_by(self, mix: Mix, others: [Quantity<Place>]) -> Bool {
  mix.divisor > 0 and mix.factors.size == others.size and every place: Place {
    mix.divisor * @weight(place) == mixed(others, mix.factors, place)
  }
}

// A total is the same whether it's added up over the weights or over the tokens.
proof fn either_order<Place: Key + Copy + Owned>(
  quantity: Quantity<Place>,
  marking: Marking<Place>,
) {
  claim quantity.value_in(marking)
    == marking.counts.entry_list().sum(held => held.value * quantity.weight(held.key))

  terms = quantity.weights.entry_list()
  holdings = marking.counts.entry_list()

  sum_by_rows_or_columns(
    terms,
    holdings,
    (term, held) => if held.key == term.key { term.value * held.value } else { 0 },
    term => term.value * marking.tokens(term.key),
    held => held.value * quantity.weight(held.key),
  )
}

// A firing doesn't change the value of a quantity that the net conserves.
pub proof fn firing_keeps_value<Place: Key + Copy + Owned, Transition: Key + Copy + Owned>(
  net: Net<Place, Transition>,
  quantity: Quantity<Place>,
  transition: Transition,
  earlier: Marking<Place>,
  later: Marking<Place>,
) {
  require net.balances(quantity)
  require every place: Place {
    later.tokens(place) == earlier.tokens(place) + net.change(transition, place)
  }

  claim quantity.value_in(later) == quantity.value_in(earlier)

  if net.arcs.get(transition) is some(arcs) {
    prove every term in quantity.weights.entry_list() {
      term.value * later.tokens(term.key) + term.value * arcs.inputs.tokens(term.key)
        == term.value * earlier.tokens(term.key) + term.value * arcs.outputs.tokens(term.key)
    }

    prove quantity.value_in(later) + quantity.value_in(arcs.inputs)
      == quantity.value_in(earlier) + quantity.value_in(arcs.outputs)
  }
}
