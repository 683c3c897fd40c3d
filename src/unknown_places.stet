// Refusing places that a net doesn't have. Capacities, totals and every search do so alike.

part of petri

// A question about a place that the net doesn't have is refused, so that a misspelled name can't
// pass for a place that's always empty.
pub type QueryError<Place: Owned> = | unknown_place(Place)

QueryError<Place: Owned + Shown> is Shown {
  fn text(self) -> Text {
    match self {
      :unknown_place(place) => "the net doesn't have the place {place}"
    }
  }
}

// Whether all of a marking's tokens are in the net's places.
pub spec fn Net.has_places_of(self, marking: Marking<Place>) -> Bool {
  has_tokens_only_in(marking, @place_set)
}

// Returns a place that has tokens, but isn't one of these.
fn unknown_place<Place: Key + Copy + Owned>(places: Set<Place>, marking: Marking<Place>) -> Place? {
  claim if result is some(place) {
    not places.has(place) and marking.tokens(place) > 0
  } else {
    has_tokens_only_in(marking, places)
  }

  for place, _ in marking.counts {
    if not places.has(place) { return place }
  }

  none
}

// Whether all of a marking's tokens are in these places.
spec fn has_tokens_only_in<Place: Key + Copy + Owned>(
  marking: Marking<Place>,
  places: Set<Place>,
) -> Bool {
  every place: Place { places.has(place) or marking.tokens(place) == 0 }
}
