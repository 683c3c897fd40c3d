// Why a total means the same by numbers as it does by the user's own places. None of this is
// compiled.

part of petri

// Whether a weighting has a total's weights, in the order of the places, and no others.
spec fn has_weights_of<Place: Key + Copy + Owned>(
  weighting: Weighting<Place>,
  places: Set<Place>,
  total: Columns,
) -> Bool {
  every place: Place {
    weighting.weight(place)
      == if places.position(place) is some(number) { total.weight(number) } else { 0 }
  }
}

// A total's weights for the first `count` places.
spec fn weighting_of<Place: Key + Copy + Owned>(
  places: Set<Place>,
  total: Columns,
  count: Int,
) -> Weighting<Place> {
  opaque

  require count <= places.size
  claim every place: Place {
    result.weight(place)
      == if places.position(place) is some(number) and number < count {
        total.weight(number)
      } else {
        0
      }
  }

  if count <= 0 { return Weighting { terms: [] } }
  weighting_of(places, total, count - 1).plus(places.key_at(count - 1), total.weight(count - 1))
}

// A weighting's weights for the first `count` places, by their numbers.
spec fn columns_of<Place: Key + Copy + Owned>(
  places: Set<Place>,
  weighting: Weighting<Place>,
  count: Int,
) -> Columns {
  opaque

  require count <= places.size
  claim every column: Int {
    result.weight(column)
      == if 0 <= column < count { weighting.weight(places.key_at(column)) } else { 0 }
  }

  if count <= 0 { return Weighting { terms: [] } }
  columns_of(places, weighting, count - 1)
    .plus(count - 1, weighting.weight(places.key_at(count - 1)))
}

spec fn tokens_at<Place: Key + Copy + Owned>(
  marking: Marking<Place>,
  places: Set<Place>,
  number: Int,
) -> Int {
  if 0 <= number < places.size { marking.tokens(places.key_at(number)) } else { 0 }
}

// A total is the same whether it's added up over the tokens or over the places.
proof fn value_by_numbers<Place: Key + Copy + Owned>(
  weighting: Weighting<Place>,
  places: Set<Place>,
  total: Columns,
  marking: Marking<Place>,
) {
  require has_weights_of(weighting, places, total)
  claim weighting.value_in(marking) == range_list(0, places.size)
    .sum(number => total.weight(number) * tokens_at(marking, places, number))

  numbers = range_list(0, places.size)
  holdings = marking.counts.entry_list()

  prove every held in holdings {
    held.value * weighting.weight(held.key)
      == numbers.sum(number => if (places.position(held.key) else -1) == number {
        total.weight(number) * held.value
      } else {
        0
      })
  } by {
    if places.position(held.key) is some(at) {
      sum_differs_at(
        numbers,
        at,
        number => if (places.position(held.key) else -1) == number {
          total.weight(number) * held.value
        } else {
          0
        },
        _ => 0,
      )
    }
  }

  sum_by_rows_or_columns(
    range_list(0, places.size),
    marking.counts.entry_list(),
    (number, held) => if (places.position(held.key) else -1) == number {
      total.weight(number) * held.value
    } else {
      0
    },
    number => total.weight(number) * tokens_at(marking, places, number),
    held => held.value * weighting.weight(held.key),
  )
}

// The other columns mean the same for the user's own places.
proof fn columns_agree<Place: Key + Copy + Owned, Transition: Key + Copy + Owned>(
  net: Net<Place, Transition>,
  start: Marking<Place>,
  by_number: NumberedNet,
  weighting: Weighting<Place>,
  total: Columns,
) {
  require net.is_numbered_as(start, by_number.rules, by_number.start)
  require has_weights_of(weighting, net.place_set, total), by_number.is_consistent(total)
  claim total.weight(value_column) == weighting.value_in(start)
  claim every step in 0..net.arcs.size {
    total.weight(net.place_set.size + step)
      == -weighting.imbalance(net.arcs.value_at(step).inputs, net.arcs.value_at(step).outputs)
  } by {
    (places, arcs, column) = (net.place_set, net.arcs.value_at(step), net.place_set.size + step)
    value_by_numbers(weighting, places, total, arcs.inputs)
    value_by_numbers(weighting, places, total, arcs.outputs)
    prove every number in range_list(0, places.size) {
      total.weight(number) * tokens_at(arcs.inputs, places, number)
        == total.weight(number) * tokens_at(arcs.outputs, places, number)
          + total.weight(number) * by_number.entry(number, column)
    }

    prove weighting.value_in(arcs.inputs)
      == weighting.value_in(arcs.outputs) + by_number.measure(total, column)
  }

  claim every column: Int {
    if column < value_column or column >= net.place_set.size + net.arcs.size {
      total.weight(column) == 0
    }
  } by {
    prove by_number.measure(total, column) == 0
  }

  value_by_numbers(weighting, net.place_set, total, start)
  prove weighting.value_in(start) == by_number.measure(total, value_column)
}
