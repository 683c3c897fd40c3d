// Which transitions are enabled, and what firing them does.

part of petri

// Why a firing was refused. Each place is one that's at fault, and there may be others.
pub type FireError<Place: Owned> =
  | unknown_transition
  | not_enough_tokens(Place)
  | full(Place)
  | overflow(Place)

FireError<Place: Owned + Shown> is Shown {
  fn text(self) -> Text {
    match self {
      :unknown_transition => "the net doesn't have that transition"
      :not_enough_tokens(place) => "the place {place} doesn't have enough tokens"
      :full(place) => "the place {place} would have more tokens than its capacity"
      :overflow(place) => "the place {place} would have more tokens than an Int can hold"
    }
  }
}

// Returns whether the net has this transition, the marking has the tokens that it consumes, and it
// would raise no place to more than its capacity.
pub fn Net.is_enabled(self, marking: Marking<Place>, transition: Transition) -> Bool {
  claim result
    == (@has_transition(transition)
      and every place: Place { @allows(transition, place, marking.tokens(place)) })

  @arcs.get(transition) is some(arcs)
    and marking.covers(arcs.inputs)
    and @full_place(marking, arcs) is none
}

// Returns the enabled transitions, in the order that they were added.
pub fn Net.enabled(self, marking: Marking<Place>) -> List<Transition> {
  claim every transition: Transition { result.has(transition) == @is_enabled(marking, transition) }

  @transitions().filter(transition => @is_enabled(marking, transition))
}

// Takes a transition's inputs from the marking, and then adds its outputs. A refusal changes
// nothing.
pub fn Net.fire(self, edit marking: Marking<Place>, transition: Transition) fails FireError<Place> {
  claim never panics
  claim if fails { identical(marking, old marking) }
  claim if succeeds { @is_enabled(old marking, transition) }
  claim if succeeds {
    every place: Place {
      marking.tokens(place) == (old marking).tokens(place) + @change(transition, place)
    }
  }

  // However it ends, it has raised no place to more than its capacity.
  claim every place: Place {
    if @capacity_of(place) is some(capacity) {
      marking.tokens(place) <= max(capacity, (old marking).tokens(place))
    }
  }

  // Each refusal gives a true reason.
  claim if fails :unknown_transition { not @has_transition(transition) }
  claim if fails :not_enough_tokens(place) { marking.tokens(place) < @consumes(transition, place) }
  claim if fails :full(place) { @overfills(transition, place, marking.tokens(place)) }
  claim if fails :overflow(place) {
    marking.tokens(place) + @change(transition, place) > Int.max_value()
  }

  // Missing tokens are reported before a full place, and that before an overflow.
  claim if fails :full(_) {
    every place: Place { marking.tokens(place) >= @consumes(transition, place) }
  }

  claim if fails :overflow(_) { @is_enabled(marking, transition) }

  arcs = @arcs.get(transition) else fail :unknown_transition
  for place, weight in arcs.inputs.counts {
    if marking.tokens(place) < weight { fail :not_enough_tokens(place) }
  }

  if @full_place(marking, arcs) is some(place) { fail :full(place) }
  for place, weight in arcs.outputs.counts {
    left = marking.tokens(place) - arcs.inputs.tokens(place)
    if weight > Int.max_value() - left { fail :overflow(place) }
  }

  markings.remove_all(edit marking, arcs.inputs)
  markings.add_all(edit marking, arcs.outputs)
}

// Returns a place that these arcs would raise to more than its capacity. It's inline, so that
// a net with no capacities doesn't pay for a call.
inline fn Net.full_place(self, marking: Marking<Place>, arcs: Arcs<Place>) -> Place? {
  claim never panics
  claim if result is some(place) {
    is_overfilled(marking.tokens(place), arcs.change(place), @capacity_of(place))
  } else {
    every place: Place {
      not is_overfilled(marking.tokens(place), arcs.change(place), @capacity_of(place))
    }
  }

  if @capacities.is_empty() { return none }
  for place, weight in arcs.outputs.counts {
    capacity = @capacities.get(place) else continue
    rise = weight - arcs.inputs.tokens(place)
    if rise > 0 and rise > capacity - marking.tokens(place) { return place }
  }

  none
}

spec fn Arcs.change(self, place: Place) -> Int { @outputs.tokens(place) - @inputs.tokens(place) }

// Whether one firing would raise a place that has this many tokens to more than its capacity.
pub spec fn Net.overfills(self, transition: Transition, place: Place, count: Int) -> Bool {
  is_overfilled(count, @change(transition, place), @capacity_of(place))
}

// Whether a place that has this many tokens has enough for a firing, and room for it.
pub spec fn Net.allows(self, transition: Transition, place: Place, count: Int) -> Bool {
  count >= @consumes(transition, place) and not @overfills(transition, place, count)
}

// What one firing adds to a place.
pub spec fn Net.change(self, transition: Transition, place: Place) -> Int {
  @produces(transition, place) - @consumes(transition, place)
}

// The tokens in a place after a sequence of firings. The sum is exact, so it may be beyond an Int.
pub spec fn Net.tokens_after(self, start: Marking<Place>, run: [Transition], place: Place) -> Int {
  start.tokens(place) + run.sum(transition => @change(transition, place))
}

// Whether each transition of a sequence is enabled when its turn comes.
pub spec fn Net.can_run(self, start: Marking<Place>, run: [Transition]) -> Bool {
  last = run.last() else return true
  earlier = run[..run.size - 1]
  @can_run(start, earlier)
    and @has_transition(last)
    and every place: Place { @allows(last, place, @tokens_after(start, earlier, place)) }
}

// A sequence of transitions, of any length.
pub spec data Run<Transition: Key + Copy + Owned> { steps: List<Transition> }
