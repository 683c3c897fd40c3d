// Carries totals, and what's proved of them, between numbered places and the user's own.

part of petri

fn Net.numbered(self, start: Marking<Place>) -> NumberedNet {
  claim never panics
  claim result.start.size == @place_set.size
  claim if @has_places_of(start) { @is_numbered_as(start, result.rules, result.start) }

  NumberedNet { rules: @rules(), start: state_of(@place_set, start) }
}

// The same, with the capacities turned into places, for a search.
fn Net.slotted(self, start: Marking<Place>) -> SlottedNet {
  claim never panics
  claim result.width == @place_set.size
  claim if @has_places_of(start) { @is_slotted_as(start, result) }

  var capacities = Map<Int, Count>()
  for number in 0..@place_set.size {
    invariant every each, _ in capacities { 0 <= each < number }
    invariant every each in 0..number {
      capacities.get(each) == @capacity_of(@place_set.key_at(each))
    }

    if @capacities.get(@place_set.key_at(number)) is some(most) { capacities[number] = most }
  }

  SlottedNet.new(@numbered(start), capacities)
}

// Returns a ledger's weights, with each number replaced by its place.
fn unnumbered<Place: Key + Copy + Owned>(places: Set<Place>, row: Ledger) -> Quantity<Place>
    fails Overflow<Place> {
  claim never panics
  claim if succeeds { has_weights_of(result.weighting(), places, row.weighting()) }
  claim if succeeds {
    every _, weight in result.weights { weight != 0 }
  }

  claim if fails markings.Overflow(overflow) {
    places.position(overflow.place) is some(number)
      and not (Int.min_value() <= row.weight(number) <= Int.max_value())
  }

  ordered_quantity(places, row.weights.keys(), number => row.weights.get(number)?.to_int())
}

// Whether a weighting has a total's weights, in the order of the places, and no others.
spec fn has_weights_of<Place: Key + Copy + Owned>(
  weighting: Weighting<Place>,
  places: Set<Place>,
  total: Columns,
) -> Bool {
  every place: Place {
    weighting.weight(place)
      == if places.position(place) is some(number) { total.weight(number) } else { 0 }
  }
}

// A total's weights for the first `count` places.
spec fn weighting_of<Place: Key + Copy + Owned>(
  places: Set<Place>,
  total: Columns,
  count: Int,
) -> Weighting<Place> {
  opaque

  require count <= places.size
  claim every place: Place {
    result.weight(place)
      == if places.position(place) is some(number) and number < count {
        total.weight(number)
      } else {
        0
      }
  }

  if count <= 0 { return Weighting { terms: [] } }
  weighting_of(places, total, count - 1).plus(places.key_at(count - 1), total.weight(count - 1))
}

// A weighting's weights for the first `count` places, by their numbers.
spec fn columns_of<Place: Key + Copy + Owned>(
  places: Set<Place>,
  weighting: Weighting<Place>,
  count: Int,
) -> Columns {
  opaque

  require count <= places.size
  claim every column: Int {
    result.weight(column)
      == if 0 <= column < count { weighting.weight(places.key_at(column)) } else { 0 }
  }

  if count <= 0 { return Weighting { terms: [] } }
  columns_of(places, weighting, count - 1)
    .plus(count - 1, weighting.weight(places.key_at(count - 1)))
}

spec fn tokens_at<Place: Key + Copy + Owned>(
  marking: Marking<Place>,
  places: Set<Place>,
  number: Int,
) -> Int {
  if 0 <= number < places.size { marking.tokens(places.key_at(number)) } else { 0 }
}

// A total is the same whether it's added up over the tokens or over the places.
proof fn value_by_numbers<Place: Key + Copy + Owned>(
  weighting: Weighting<Place>,
  places: Set<Place>,
  total: Columns,
  marking: Marking<Place>,
) {
  require has_weights_of(weighting, places, total)
  claim weighting.value_in(marking) == range_list(0, places.size)
    .sum(number => total.weight(number) * tokens_at(marking, places, number))

  numbers = range_list(0, places.size)
  holdings = marking.counts.entry_list()

  prove every held in holdings {
    held.value * weighting.weight(held.key)
      == numbers.sum(number => if (places.position(held.key) else -1) == number {
        total.weight(number) * held.value
      } else {
        0
      })
  } by {
    if places.position(held.key) is some(at) {
      sum_differs_at(
        numbers,
        at,
        number => if (places.position(held.key) else -1) == number {
          total.weight(number) * held.value
        } else {
          0
        },
        _ => 0,
      )
    }
  }

  sum_by_rows_or_columns(
    range_list(0, places.size),
    marking.counts.entry_list(),
    (number, held) => if (places.position(held.key) else -1) == number {
      total.weight(number) * held.value
    } else {
      0
    },
    number => total.weight(number) * tokens_at(marking, places, number),
    held => held.value * weighting.weight(held.key),
  )
}

// The other columns mean the same for the user's own places.
proof fn columns_agree<Place: Key + Copy + Owned, Transition: Key + Copy + Owned>(
  net: Net<Place, Transition>,
  start: Marking<Place>,
  by_number: NumberedNet,
  weighting: Weighting<Place>,
  total: Columns,
) {
  require net.is_numbered_as(start, by_number.rules, by_number.start)
  require has_weights_of(weighting, net.place_set, total), by_number.is_consistent(total)
  claim total.weight(value_column) == weighting.value_in(start)
  claim every step in 0..net.arcs.size {
    total.weight(net.place_set.size + step)
      == -weighting.imbalance(net.arcs.value_at(step).inputs, net.arcs.value_at(step).outputs)
  } by {
    (places, arcs, column) = (net.place_set, net.arcs.value_at(step), net.place_set.size + step)
    value_by_numbers(weighting, places, total, arcs.inputs)
    value_by_numbers(weighting, places, total, arcs.outputs)
    prove every number in range_list(0, places.size) {
      total.weight(number) * tokens_at(arcs.inputs, places, number)
        == total.weight(number) * tokens_at(arcs.outputs, places, number)
          + total.weight(number) * by_number.entry(number, column)
    }

    prove weighting.value_in(arcs.inputs)
      == weighting.value_in(arcs.outputs) + by_number.measure(total, column)
  }

  claim every column: Int {
    if column < value_column or column >= net.place_set.size + net.arcs.size {
      total.weight(column) == 0
    }
  } by {
    prove by_number.measure(total, column) == 0
  }

  value_by_numbers(weighting, net.place_set, total, start)
  prove weighting.value_in(start) == by_number.measure(total, value_column)
}

// Capacities only rule firings out, so the arcs alone reach all that the net does.
proof fn holds_by_arcs<Place: Key + Copy + Owned, Transition: Key + Copy + Owned>(
  net: Net<Place, Transition>,
  start: Marking<Place>,
  rules: [Rule],
  first: [u64],
  number: Int,
  count: Int,
) {
  require net.is_numbered_as(start, rules, first), 0 <= number < first.size
  claim if net.can_hold(start, net.place_set.key_at(number), count) {
    runs.can_hold(rules, first, number, count)
  }

  place = net.place_set.key_at(number)
  prove every run: Run<Transition> {
    if net.can_run(start, run.steps) and net.tokens_after(start, run.steps, place) >= count {
      runs.can_hold(rules, first, number, count)
    }
  } by {
    has_every_transition(net, start, run.steps)
    by_number = runs.Run {
      steps: run.steps.map(transition => net.arcs.position(transition) else -1),
    }

    runs_by_arcs(net, start, run.steps, rules, first, by_number.steps)
  }
}

proof fn holds_alike<Place: Key + Copy + Owned, Transition: Key + Copy + Owned>(
  net: Net<Place, Transition>,
  start: Marking<Place>,
  slotted: SlottedNet,
  number: Int,
  count: Int,
) {
  require net.is_slotted_as(start, slotted), 0 <= number < slotted.width
  claim net.can_hold(start, net.place_set.key_at(number), count)
    == runs.can_hold(slotted.net.rules, slotted.net.start, number, count)

  (rules, first) = (slotted.net.rules, slotted.net.start)
  place = net.place_set.key_at(number)
  prove every run: Run<Transition> {
    if net.can_run(start, run.steps) and net.tokens_after(start, run.steps, place) >= count {
      runs.can_hold(rules, first, number, count)
    }
  } by {
    has_every_transition(net, start, run.steps)
    by_number = runs.Run {
      steps: run.steps.map(transition => net.arcs.position(transition) else -1),
    }

    runs_alike(net, start, run.steps, slotted, by_number.steps)
  }

  prove every by_number: runs.Run {
    if runs.can_run(rules, first, by_number.steps)
        and first[number] + runs.effect(rules, by_number.steps, number) >= count {
      net.can_hold(start, place, count)
    }
  } by {
    run = Run<Transition> { steps: run_of(net, by_number.steps) }
    runs_alike(net, start, run.steps, slotted, by_number.steps)
  }
}
