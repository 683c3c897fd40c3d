// Weighted Petri nets over your own types for places and transitions.

pub module

part src/capacities, src/firing, src/conserved, src/analysis, src/pools, src/ceilings, src/growth
part src/unknown_places, src/numbering
part src/basis, src/exactness, src/answers, src/pools_are_rays, src/same_runs, src/same_totals

import big
import ./src/budget { Budget, OutOfBudget }
import ./src/closure
import ./src/cone
import ./src/duality
import ./src/echelon { Equations, is_basis, is_echelon }
import ./src/elimination
import ./src/karp_miller
import ./src/ledger { Ledger }
import ./src/marking as markings { is_overfilled }
import ./src/numbered_net { Columns, NumberedNet, value_column }
import ./src/pumping { Amount }
import ./src/rays
import ./src/row { Row }
import ./src/runs
import ./src/settling
import ./src/simplex { ExactCeiling }
import ./src/slot_runs
import ./src/slots { SlottedNet }
import ./src/states { Rule, State, covers, fits, omega }
import ./src/verdict
import ./src/weighting as weightings { Recipe, Term, Weighting }

pub type Count = markings.Count
pub type Marking<Place: Key + Copy + Owned> = markings.Marking<Place>
pub type Overflow<Place: Owned> = markings.Overflow<Place>

// Why a transition wasn't added. `:overflow` names a place whose arcs add up to more than an Int.
pub type BuildError<Place: Owned> = duplicate_transition | overflow(Place)

BuildError<Place: Owned + Shown> is Shown {
  fn text(self) -> Text {
    match self {
      :duplicate_transition => "the net already has that transition"
      :overflow(place) => "the arcs at the place {place} weigh more than an Int can hold"
    }
  }
}

// What one transition consumes and produces.
type Arcs<Place: Key + Copy + Owned> { inputs: Marking<Place>, outputs: Marking<Place> }

// Places and transitions, joined by weighted arcs. The tokens are kept apart, in a Marking.
pub type Net<Place: Key + Copy + Owned, Transition: Key + Copy + Owned> {
  place_set: Set<Place>,
  arcs: Map<Transition, Arcs<Place>>,
  capacities: Map<Place, Count>,
}
  // Every arc leads to one of the net's places.
  claim every _, arcs in @arcs { arcs.stay_within(@place_set) }

  // Only the net's places have capacities, so a new place has none.
  claim every place, _ in @capacities { @place_set.has(place) }

spec fn Arcs.stay_within(self, places: Set<Place>) -> Bool {
  every place: Place {
    places.has(place) or (@inputs.tokens(place) == 0 and @outputs.tokens(place) == 0)
  }
}

// Makes a net with no places and no transitions.
pub fn Net.new() -> Net<Place, Transition> {
  claim result.places().is_empty() and result.transitions().is_empty()
  claim every place: Place { result.capacity_of(place) is none }

  Net { place_set: Set(), arcs: Map(), capacities: Map() }
}

// Adds a place, unless the net has it. This is only needed for a place that has no arcs.
pub fn Net.add_place(edit self, place: Place) {
  claim every other: Place {
    @has_place(other) == (other == place or (old self).has_place(other))
  }

  claim @places() == with_place((old self).places(), place)
  claim identical(@arcs, old @arcs) and identical(@capacities, old @capacities)

  @place_set.add(place)
}

// Adds a transition with an arc from each input and to each output, along with any of those places
// that are new. Two arcs on the same side of one place add up. A failure changes nothing.
pub fn Net.add_transition(
  edit self,
  transition: Transition,
  inputs: [(Place, Count)],
  outputs: [(Place, Count)],
) fails BuildError<Place> {
  claim never panics
  claim if fails { identical(self, old self) }
  claim if succeeds {
    @has_transition(transition) and not (old self).has_transition(transition)
  }

  claim if succeeds {
    every place: Place {
      @consumes(transition, place) == markings.listed(inputs, place)
        and @produces(transition, place) == markings.listed(outputs, place)
    }
  }

  claim every other: Transition {
    other == transition or identical(@arcs.get(other), (old @arcs).get(other))
  }

  claim identical(@capacities, old @capacities)

  // It gains just the places that are listed, even with a weight of 0, and loses none.
  claim if succeeds {
    every place: Place {
      @has_place(place)
        == ((old self).has_place(place) or is_named(inputs, place) or is_named(outputs, place))
    }
  }

  // What's new comes last, in the order that it's listed.
  claim if succeeds {
    @places() == with_places(with_places((old self).places(), inputs), outputs)
      and @transitions() == (old self).transitions() + [transition]
  }

  // Each refusal gives a true reason.
  claim if fails :duplicate_transition { @has_transition(transition) }
  claim if fails :overflow(place) {
    max(markings.listed(inputs, place), markings.listed(outputs, place)) > Int.max_value()
  }

  if @has_transition(transition) { fail :duplicate_transition }
  arcs = (Arcs { inputs: Marking.of(inputs), outputs: Marking.of(outputs) }) catch e {
    fail :overflow(e.place)
  }

  add_places(edit @place_set, inputs)
  add_places(edit @place_set, outputs)
  @arcs[transition] = arcs
}

fn add_places<Place: Key + Copy + Owned>(edit places: Set<Place>, arcs: [(Place, Count)]) {
  claim every place: Place {
    places.has(place) == ((old places).has(place) or is_named(arcs, place))
  }

  claim every place: Place { places.has(place) or markings.listed(arcs, place) == 0 }
  claim places.keys() == with_places((old places).keys(), arcs)

  for (place, _) in arcs { places.add(place) }
}

// Whether a list of arcs has one at this place, of any weight.
pub spec fn is_named<Place: Key + Copy + Owned>(arcs: [(Place, Count)], place: Place) -> Bool {
  any arc in arcs { arc.0 == place }
}

// The places, and then one more if it's new.
pub spec fn with_place<Place: Key + Copy + Owned>(places: [Place], place: Place) -> [Place] {
  if places.has(place) { places } else { places + [place] }
}

// The places, and then each new one that the arcs name.
pub spec fn with_places<Place: Key + Copy + Owned>(
  places: [Place],
  arcs: [(Place, Count)],
) -> [Place] {
  last = arcs.last() else return places
  with_place(with_places(places, arcs[..arcs.size - 1]), last.0)
}

// Returns the places, in the order that they were first mentioned.
pub fn Net.places(self) -> List<Place> {
  claim every place: Place { result.has(place) == @has_place(place) }

  @place_set.keys()
}

// Returns the transitions, in the order that they were added.
pub fn Net.transitions(self) -> List<Transition> { @arcs.keys() }

pub fn Net.has_place(self, place: Place) -> Bool { @place_set.has(place) }

pub fn Net.has_transition(self, transition: Transition) -> Bool { @arcs.has(transition) }

// Returns the weight of the arc from a place to a transition, or 0 if there's no such arc.
pub fn Net.consumes(self, transition: Transition, place: Place) -> Count {
  if @arcs.get(transition) is some(arcs) { arcs.inputs.tokens(place) } else { 0 }
}

// Returns the weight of the arc from a transition to a place, or 0 if there's no such arc.
pub fn Net.produces(self, transition: Transition, place: Place) -> Count {
  if @arcs.get(transition) is some(arcs) { arcs.outputs.tokens(place) } else { 0 }
}
