// Limits on each place that follow from totals which never rise, with no search of the markings.

part of petri

// Why there are no ceilings, or no answer about one place's.
// - `:unknown_place`: the start or the question names a place that the net doesn't have.
// - `:out_of_budget`: working them out needs more work than this budget allows.
// - `:overflow`: the place's ceiling, or a weight of its reason, is more than an Int holds.
pub type CeilingError<Place: Owned> = unknown_place(Place) | out_of_budget(Int) | overflow(Place)

CeilingError<Place: Owned + Shown> is Shown {
  fn text(self) -> Text {
    match self {
      :unknown_place(place) => "the net doesn't have the place {place}"
      :out_of_budget(budget) => "the ceilings need more work than their budget of {budget}"
      :overflow(place) => "the ceiling of the place {place}, or its reason, is too large for an Int"
    }
  }
}

// A place never holds more than `count` tokens, and may never get that many. No transition raises
// the total `reason`, and `count` is its value at the start, divided by the place's weight.
pub data Ceiling<Place: Key + Copy + Owned> { count: Count, reason: Quantity<Place> }

// The ceilings of a net's places, from one starting marking.
pub type Ceilings<Place: Key + Copy + Owned> { places: Set<Place>, exact: List<ExactCeiling?> }
  where exact.size == places.size

// Works out each place's ceiling, which is the least limit on it from any total with positive
// weights that no transition raises. The budget is in the same units as `analyze`'s.
pub fn Net.ceilings(self, start: Marking<Place>, budget: Int) -> Ceilings<Place>
    fails CeilingError<Place> {
  claim never panics except ["deep recursion"]
  claim terminates

  // It works on the budget that it was given.
  claim simplex.ceilings.calls.size <= 1
  claim before simplex.ceilings(_, work) { work.left == budget }
  claim if budget <= 0 { fails :out_of_budget(_) or fails :unknown_place(_) }

  // An unknown place is refused before anything else, and only then.
  claim (fails :unknown_place(_)) == not @has_places_of(start)
  claim if fails :unknown_place(place) { start.tokens(place) > 0 and not @has_place(place) }
  claim never (fails :overflow(_))
  claim if succeeds { identical(result.places, @place_set) }

  // No reachable marking has more tokens in a place than its ceiling.
  claim if succeeds {
    every place: Place {
      if result.ceiling(place) returns some(ceiling) {
        not @can_hold(start, place, ceiling.count + 1)
      }
    }
  }

  // Its reason gives it, and no total gives less. A place only has none if no total counts it.
  claim if succeeds {
    every place: Place {
      if result.ceiling(place) returns found { @has_ceiling(start, place, found) }
    }
  }

  // An overflow is only reported for a place that has a ceiling. This says no more than that, since
  // any reason has a multiple that's too large. `Ceilings.ceiling` ties it to the one that was
  // found.
  claim if succeeds {
    every place: Place {
      if result.ceiling(place) fails :overflow(_) { @has_oversized_reason(start, place) }
    }
  }

  if unknown_place(@place_set, start) is some(place) { fail :unknown_place(place) }
  var work = Budget { left: budget }
  by_number = @numbered(start)
  exact = simplex.ceilings(by_number, edit work) catch _ { fail :out_of_budget(budget) }
  prove every number, found in exact { @is_told_by(start, @place_set.key_at(number), found) } by {
    ceiling_is_told(self, start, by_number, number, found)
  }

  Ceilings { places: @place_set, exact }
}

// Returns a place's ceiling. A place that has none may be bounded all the same.
pub fn Ceilings.ceiling(self, place: Place) -> Ceiling<Place>? fails CeilingError<Place> {
  claim never panics
  claim (fails :unknown_place(_)) == not @places.has(place)
  claim if succeeds and @places.position(place) is some(number) {
    if @exact[number] is some(exact) {
      result is some(ceiling)
        and ceiling.count == exact.count.value()
        and has_weights_of(ceiling.reason.weighting(), @places, exact.reason.weighting())
    } else {
      result is none
    }
  }

  claim if fails :overflow(named) {
    named == place
      and @places.position(place) is some(number)
      and @exact[number] is some(exact)
      and is_oversized(
        weighting_of(@places, exact.reason.weighting(), @places.size),
        exact.count.value(),
      )
  }

  number = @places.position(place) else fail :unknown_place(place)
  exact = try @exact[number]
  count = exact.count.to_int() else fail :overflow(place)
  reason = unnumbered(@places, exact.reason) catch _ { fail :overflow(place) }
  Ceiling { count, reason }
}

// Whether a total only counts the net's places, with positive weights, and no transition raises it.
spec fn Net.never_raises(self, total: Weighting<Place>) -> Bool {
  (every place: Place {
    total.weight(place) == 0 or (total.weight(place) > 0 and @has_place(place))
  })
    and every step in 0..@arcs.size {
      total.imbalance(@arcs.value_at(step).inputs, @arcs.value_at(step).outputs) <= 0
    }
}

// Whether such a total limits a place to `count` tokens, and no other limits it to fewer.
spec fn Net.has_reason(
  self,
  start: Marking<Place>,
  place: Place,
  reason: Weighting<Place>,
  count: Int,
) -> Bool {
  opaque

  @never_raises(reason)
    and reason.weight(place) > 0
    and count == reason.value_in(start) / reason.weight(place)
    and every other: Weighting<Place> {
      if @never_raises(other) and other.weight(place) > 0 {
        count <= other.value_in(start) / other.weight(place)
      }
    }
}

// Whether this is a place's ceiling, or none for a place that has none.
pub spec fn Net.has_ceiling(
  self,
  start: Marking<Place>,
  place: Place,
  found: Ceiling<Place>?,
) -> Bool {
  ceiling = found else return @never_limits(place)
  @has_reason(start, place, ceiling.reason.weighting(), ceiling.count)
}

spec fn Net.never_limits(self, place: Place) -> Bool {
  opaque

  every total: Weighting<Place> {
    if @never_raises(total) { total.weight(place) == 0 }
  }
}

spec fn Net.has_oversized_reason(self, start: Marking<Place>, place: Place) -> Bool {
  any reason: Weighting<Place> {
    any count: Amount {
      @has_reason(start, place, reason, count.value) and is_oversized(reason, count.value)
    }
  }
}

spec fn is_oversized<Place: Key + Copy + Owned>(reason: Weighting<Place>, count: Int) -> Bool {
  count > Int.max_value() or any place: Place {
    not (Int.min_value() <= reason.weight(place) <= Int.max_value())
  }
}

// Whether all that an exact ceiling says of a place is true.
spec fn Net.is_told_by(self, start: Marking<Place>, place: Place, found: ExactCeiling?) -> Bool {
  exact = found else return @never_limits(place)
  not @can_hold(start, place, exact.count.value() + 1) and every reason: Weighting<Place> {
    if has_weights_of(reason, @place_set, exact.reason.weighting()) {
      @has_reason(start, place, reason, exact.count.value())
    }
  }
}

proof fn rises_alike<Place: Key + Copy + Owned, Transition: Key + Copy + Owned>(
  net: Net<Place, Transition>,
  start: Marking<Place>,
  by_number: NumberedNet,
  weighting: Weighting<Place>,
  total: Columns,
) {
  require net.is_numbered_as(start, by_number.rules, by_number.start)
  require has_weights_of(weighting, net.place_set, total), by_number.is_consistent(total)
  claim net.never_raises(weighting) == duality.never_rises(by_number, total)
  claim total.weight(value_column) == weighting.value_in(start)

  columns_agree(net, start, by_number, weighting, total)
  if net.never_raises(weighting) {
    prove every column: Int { total.weight(column) >= 0 } by {
      if by_number.is_place(column) {
        prove total.weight(column) == weighting.weight(net.place_set.key_at(column))
      }
    }
  }
}

proof fn ceiling_is_told<Place: Key + Copy + Owned, Transition: Key + Copy + Owned>(
  net: Net<Place, Transition>,
  start: Marking<Place>,
  by_number: NumberedNet,
  number: Int,
  found: ExactCeiling?,
) {
  require net.is_numbered_as(start, by_number.rules, by_number.start)
  require 0 <= number < net.place_set.size, simplex.is_ceiling(by_number, number, found)
  claim net.is_told_by(start, net.place_set.key_at(number), found)

  places = net.place_set
  place = places.key_at(number)
  prove every other: Weighting<Place> {
    if net.never_raises(other) and other.weight(place) > 0 {
      found is some(exact) and exact.count.value() <= other.value_in(start) / other.weight(place)
    }
  } by {
    total = by_number.completed(columns_of(places, other, places.size))
    rises_alike(net, start, by_number, other, total)
  }

  if found is some(exact) {
    duality.total_limits_place(by_number, exact.reason.weighting(), number, exact.count.value() + 1)
    holds_by_arcs(net, start, by_number.rules, by_number.start, number, exact.count.value() + 1)
    prove every reason: Weighting<Place> {
      if has_weights_of(reason, places, exact.reason.weighting()) {
        net.has_reason(start, place, reason, exact.count.value())
      }
    } by {
      rises_alike(net, start, by_number, reason, exact.reason.weighting())
      prove reason.weight(place) == exact.reason.weight(number)
    }
  }
}
