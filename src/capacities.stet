// The most tokens that a firing may raise each place to.

part of petri

// Gives a place a capacity, in place of any that it had.
pub fn Net.set_capacity(edit self, place: Place, capacity: Count) fails QueryError<Place> {
  claim never panics
  claim succeeds == @has_place(place)
  claim if fails :unknown_place(named) { named == place and identical(self, old self) }
  claim if succeeds { @capacity_of(place) == capacity }
  claim @differs_only_in_capacity(old self, place)

  if not @has_place(place) { fail :unknown_place(place) }
  @capacities[place] = capacity
}

// Leaves a place with no capacity, whether or not it had one.
pub fn Net.lift_capacity(edit self, place: Place) fails QueryError<Place> {
  claim never panics
  claim succeeds == @has_place(place)
  claim if fails :unknown_place(named) { named == place and identical(self, old self) }
  claim @capacity_of(place) is none
  claim @differs_only_in_capacity(old self, place)

  if not @has_place(place) { fail :unknown_place(place) }
  @capacities.swap_remove(place)
}

// Returns a place's capacity, or none if it has none.
pub fn Net.capacity(self, place: Place) -> Count? fails QueryError<Place> {
  claim never panics
  claim succeeds == @has_place(place)
  claim if fails :unknown_place(named) { named == place }
  claim if succeeds { result == @capacity_of(place) }

  if not @has_place(place) { fail :unknown_place(place) }
  @capacities.get(place)
}

// The same, and none for a place that the net doesn't have.
pub spec fn Net.capacity_of(self, place: Place) -> Count? { @capacities.get(place) }

// Whether two nets are the same, apart from one place's capacity.
pub spec fn Net.differs_only_in_capacity(
  self,
  earlier: Net<Place, Transition>,
  place: Place,
) -> Bool {
  identical(@place_set, earlier.place_set)
    and identical(@arcs, earlier.arcs)
    and every other: Place {
      other == place or @capacity_of(other) == earlier.capacity_of(other)
    }
}
