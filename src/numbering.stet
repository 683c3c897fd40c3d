// Numbers a net's places and transitions for the searches, and turns their totals back.
//
// A place's number is its position in the net. So is a transition's, and it's then called a rule.
// The proofs are carried back to the user's own types by same_runs.stet and same_totals.stet.

part of petri

// Returns the net's arcs and a start, by numbers. It leaves out the capacities.
fn Net.numbered(self, start: Marking<Place>) -> NumberedNet {
  claim never panics
  claim result.start.size == @place_set.size
  claim if @has_places_of(start) { @is_numbered_as(start, result.rules, result.start) }

  NumberedNet { rules: @rules(), start: state_of(@place_set, start) }
}

// The same, with the capacities turned into places, for a search.
fn Net.slotted(self, start: Marking<Place>) -> SlottedNet {
  claim never panics
  claim result.width == @place_set.size
  claim if @has_places_of(start) { @is_slotted_as(start, result) }

  var capacities = Map<Int, Count>()
  for number in 0..@place_set.size {
    invariant every each, _ in capacities { 0 <= each < number }
    invariant every each in 0..number {
      capacities.get(each) == @capacity_of(@place_set.key_at(each))
    }

    if @capacities.get(@place_set.key_at(number)) is some(most) { capacities[number] = most }
  }

  SlottedNet.new(@numbered(start), capacities)
}

// Returns each transition's arcs, by the numbers of their places.
fn Net.rules(self) -> List<Rule> {
  claim never panics
  claim result.size == @arcs.size and every rule in result { rule.is_for_width(@place_set.size) }
  claim every step, rule in result { @arcs.value_at(step).are_numbered_as(rule, @place_set) }

  var rules = List<Rule>()
  for step in 0..@arcs.size {
    invariant rules.size == step and every rule in rules { rule.is_for_width(@place_set.size) }
    invariant every done, rule in rules { @arcs.value_at(done).are_numbered_as(rule, @place_set) }

    arcs = @arcs.value_at(step)

    // An importer needs these written out, to prove that `numbered` never panics.
    proof {
      prove every place, _ in arcs.inputs.counts {
        arcs.inputs.tokens(place) > 0 and @place_set.has(place)
      }

      prove every place, _ in arcs.outputs.counts {
        arcs.outputs.tokens(place) > 0 and @place_set.has(place)
      }
    }

    rules.push(Rule {
      inputs: numbered(@place_set, arcs.inputs),
      outputs: numbered(@place_set, arcs.outputs),
    })
  }

  rules
}

// Returns the same tokens, with each place replaced by its position.
fn numbered<Place: Key + Copy + Owned>(
  places: Set<Place>,
  marking: Marking<Place>,
) -> Marking<Int> {
  require marking.counts.all((place, _) => places.has(place))
  claim never panics
  claim every number, _ in result.counts { 0 <= number < places.size }
  claim every number in 0..places.size {
    result.tokens(number) == marking.tokens(places.key_at(number))
  }

  var by_number = Marking<Int>.new()
  for place, count in marking.counts {
    invariant every number in 0..places.size {
      by_number.tokens(number)
        == if _rest.has(places.key_at(number)) { 0 } else { marking.tokens(places.key_at(number)) }
    }

    by_number.set(
      places.position(place) else panic("every arc leads to one of the net's places"),
      count,
    )
  }

  by_number
}

// Returns a marking's tokens, in the order of the places.
fn state_of<Place: Key + Copy + Owned>(places: Set<Place>, marking: Marking<Place>) -> State {
  claim stands_for(result, places, marking)

  List.filled_by(places.size, number => u64(marking.tokens(places.key_at(number))))
}

// Returns a ledger's weights, with each number replaced by its place.
fn unnumbered<Place: Key + Copy + Owned>(places: Set<Place>, row: Ledger) -> Quantity<Place>
    fails Overflow<Place> {
  claim never panics
  claim if succeeds { has_weights_of(result.weighting(), places, row.weighting()) }
  claim if succeeds {
    every _, weight in result.weights { weight != 0 }
  }

  claim if fails markings.Overflow(overflow) {
    places.position(overflow.place) is some(number)
      and not (Int.min_value() <= row.weight(number) <= Int.max_value())
  }

  ordered_quantity(places, row.weights.keys(), number => row.weights.get(number)?.to_int())
}

// Whether a state has a marking's tokens, in the order of the places.
spec fn stands_for<Place: Key + Copy + Owned>(
  state: [u64],
  places: Set<Place>,
  marking: Marking<Place>,
) -> Bool {
  state.size == places.size
    and every number in 0..places.size { state[number] == marking.tokens(places.key_at(number)) }
}

// Whether a rule has a transition's arcs, in the order of the places.
spec fn Arcs.are_numbered_as(self, rule: Rule, places: Set<Place>) -> Bool {
  every number in 0..places.size {
    rule.takes(number) == @inputs.tokens(places.key_at(number))
      and rule.gives(number) == @outputs.tokens(places.key_at(number))
  }
}

// Whether the first places of some rules and a state have the net's arcs and its start.
spec fn Net.is_numbered_in(self, start: Marking<Place>, rules: [Rule], first: [u64]) -> Bool {
  has_tokens_only_in(start, @place_set)
    and first.size >= @place_set.size
    and (every number in 0..@place_set.size {
      first[number] == start.tokens(@place_set.key_at(number))
    })
    and rules.size == @arcs.size
    and every step, rule in rules { @arcs.value_at(step).are_numbered_as(rule, @place_set) }
}

// Whether they also have no other places.
spec fn Net.is_numbered_as(self, start: Marking<Place>, rules: [Rule], first: [u64]) -> Bool {
  first.size == @place_set.size and @is_numbered_in(start, rules, first)
}

// Whether the search's input says the same as the net, its capacities and its start.
spec fn Net.is_slotted_as(self, start: Marking<Place>, slotted: SlottedNet) -> Bool {
  slotted.width == @place_set.size
    and @is_numbered_in(start, slotted.net.rules, slotted.net.start)
    and every number in 0..@place_set.size {
      slotted.capacities.get(number) == @capacity_of(@place_set.key_at(number))
    }
}
