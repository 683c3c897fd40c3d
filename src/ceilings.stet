// Limits on each place that follow from totals which never rise, with no search of the markings.

part of petri

// Why there are no ceilings, or no answer about one place's.
// - `:unknown_place`: the start or the question names a place that the net doesn't have.
// - `:out_of_budget`: working them out needs more work than this budget allows.
// - `:overflow`: the place's ceiling, or a weight of its reason, is more than an Int holds.
pub type CeilingError<Place: Owned> = unknown_place(Place) | out_of_budget(Int) | overflow(Place)

CeilingError<Place: Owned + Shown> is Shown {
  fn text(self) -> Text {
    match self {
      :unknown_place(place) => "the net doesn't have the place {place}"
      :out_of_budget(budget) => "the ceilings need more work than their budget of {budget}"
      :overflow(place) => "the ceiling of the place {place}, or its reason, is too large for an Int"
    }
  }
}

// A place never holds more than `count` tokens, and may never get that many. No transition raises
// the total `reason`, and `count` is its value at the start, divided by the place's weight.
pub data Ceiling<Place: Key + Copy + Owned> { count: Count, reason: Quantity<Place> }

// The ceilings of a net's places, from one starting marking.
pub type Ceilings<Place: Key + Copy + Owned> { places: Set<Place>, limits: List<Limit?> }
  claim @limits.size == @places.size

// Works out each place's ceiling, which is the least limit on it from any total with positive
// weights that no transition raises. The budget is in the same units as `analyze`'s.
pub fn Net.ceilings(self, start: Marking<Place>, budget: Int) -> Ceilings<Place>
    fails CeilingError<Place> {
  if unknown_place(@place_set, start) is some(place) { fail :unknown_place(place) }
  var work = Budget { left: budget }
  limits = simplex.limits(@numbered(start), edit work) catch _ { fail :out_of_budget(budget) }

  Ceilings { places: @place_set, limits }
}

// Returns a place's ceiling. A place that has none may be bounded all the same.
pub fn Ceilings.ceiling(self, place: Place) -> Ceiling<Place>? fails CeilingError<Place> {
  number = @places.position(place) else fail :unknown_place(place)
  limit = try @limits[number]
  count = limit.count.to_int() else fail :overflow(place)
  reason = unnumbered(@places, limit.reason) catch _ { fail :overflow(place) }
  Ceiling { count, reason }
}
