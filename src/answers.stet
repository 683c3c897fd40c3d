// Why the states of an analysis give exact answers to its questions. None of this is compiled.

part of petri

spec fn Analysis.is_of<Place: Key + Copy + Owned, Transition: Key + Copy + Owned>(
  self,
  net: Net<Place, Transition>,
  start: Marking<Place>,
) -> Bool {
  identical(@places, net.place_set)
    and has_tokens_only_in(start, @places)
    and net.is_described_by(start, @states)
}

spec fn has_tokens_of<Place: Key + Copy + Owned>(
  state: [u64],
  places: Set<Place>,
  target: Marking<Place>,
) -> Bool {
  state.size >= places.size
    and every number in 0..places.size { state[number] >= target.tokens(places.key_at(number)) }
}

spec fn Analysis.has_cover(self, target: Marking<Place>) -> Bool {
  any state in @states { has_tokens_of(state, @places, target) }
}

// The place's greatest count in any state, which may be omega.
spec fn Analysis.peak(self, place: Place) -> u64 {
  if @places.position(place) is some(number) { greatest(@states, number) } else { 0 }
}

spec fn greatest(states: [State], number: Int) -> u64 {
  require every state in states { 0 <= number < state.size }
  claim every state in states { state[number] <= result }
  claim states.size == 0 or any state in states { state[number] == result }

  last = states.last() else return 0
  max(greatest(states[..states.size - 1], number), last[number])
}

proof fn cover_is_exact<Place: Key + Copy + Owned, Transition: Key + Copy + Owned>(
  net: Net<Place, Transition>,
  start: Marking<Place>,
  analysis: Analysis<Place>,
  target: Marking<Place>,
) {
  require analysis.is_of(net, start), has_tokens_only_in(target, analysis.places)
  claim analysis.has_cover(target) == net.is_coverable(start, target)

  places = net.place_set
  if analysis.states.first_where(state => has_tokens_of(state, places, target)) is some(state) {
    // No target asks for more than an Int, so that's enough for each omega.
    many = Amount { value: Int.max_value() }
    prove every run: Run<Transition> {
      if net.can_run(start, run.steps) and net.ends_above(start, run.steps, state, many.value) {
        every place: Place {
          net.tokens_after(start, run.steps, place) >= target.tokens(place)
        }
      }
    }
  } else {
    // Each run ends below some state, and that state lacks some of the target's tokens.
    prove every run: Run<Transition> {
      if net.can_run(start, run.steps) {
        not every place: Place {
          net.tokens_after(start, run.steps, place) >= target.tokens(place)
        }
      }
    }
  }
}

proof fn peak_is_exact<Place: Key + Copy + Owned, Transition: Key + Copy + Owned>(
  net: Net<Place, Transition>,
  start: Marking<Place>,
  analysis: Analysis<Place>,
  place: Place,
  count: Int,
) {
  require analysis.is_of(net, start)
  claim net.can_hold(start, place, count)
    == (analysis.peak(place) == omega or count <= analysis.peak(place))

  if net.place_set.position(place) is some(number) {
    peak = analysis.peak(place)
    if peak == omega or count <= peak {
      if analysis.states.first_where(state => state[number] == peak) is some(state) {
        prove net.can_attain(start, state, Amount { value: count }.value)
      }
    }
  } else {
    prove every run: Run<Transition> { net.tokens_after(start, run.steps, place) == 0 }
  }
}

proof fn bound_is_exact<Place: Key + Copy + Owned, Transition: Key + Copy + Owned>(
  net: Net<Place, Transition>,
  start: Marking<Place>,
  analysis: Analysis<Place>,
  place: Place,
) {
  require analysis.is_of(net, start)
  claim net.is_unbounded(start, place) == (analysis.peak(place) == omega)
  claim analysis.peak(place) == omega or net.holds_at_most(start, place, analysis.peak(place))

  peak = analysis.peak(place)
  if peak == omega {
    prove every many: Amount { net.can_hold(start, place, many.value) } by {
      peak_is_exact(net, start, analysis, place, many.value)
    }
  } else {
    peak_is_exact(net, start, analysis, place, peak)
    peak_is_exact(net, start, analysis, place, Amount { value: peak + 1 }.value)
  }
}
