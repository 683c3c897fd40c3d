// Which tokens a net can ever hold, and which of its places can grow without bound.

part of petri

// Why an analysis has no answer.
// - `:unknown_place`: the start has tokens in a place that the net doesn't have.
// - `:out_of_budget`: it needs more work than this budget allows.
// - `:overflow`: the place can get more tokens than an Int holds. It may be bounded or not.
pub type AnalysisError<Place: Owned> = unknown_place(Place) | out_of_budget(Int) | overflow(Place)

AnalysisError<Place: Owned + Shown> is Shown {
  fn text(self) -> Text {
    match self {
      :unknown_place(place) => "the net doesn't have the place {place}"
      :out_of_budget(budget) => "the analysis needs more work than its budget of {budget}"
      :overflow(place) => "the place {place} can get more tokens than an Int can hold"
    }
  }
}

// A question about a place that the net doesn't have is refused, so that a misspelled name can't
// pass for a place that's always empty.
pub type QueryError<Place: Owned> = | unknown_place(Place)

QueryError<Place: Owned + Shown> is Shown {
  fn text(self) -> Text {
    match self {
      :unknown_place(place) => "the net doesn't have the place {place}"
    }
  }
}

// The most tokens that a place can hold. Some reachable marking has exactly an `:at_most`'s count.
pub type Bound = at_most(Count) | unbounded

// A completed analysis of a net, from one starting marking.
pub type Analysis<Place: Key + Copy + Owned> { places: Set<Place>, states: List<State> }

// Works out all that the net can reach from a marking. A unit of the budget is about one place's
// count or one arc being read, so the time and memory that it allows don't depend on the net.
pub fn Net.analyze(self, start: Marking<Place>, budget: Int) -> Analysis<Place>
    fails AnalysisError<Place> {
  claim if succeeds { @is_described_by(start, result.states) }

  if unknown_place(@place_set, start) is some(place) { fail :unknown_place(place) }
  var work = Budget { left: budget }
  rules = @rules()
  first = state_of(@place_set, start)
  states = karp_miller.explore(rules, first, edit work) catch e {
    match e {
      OutOfBudget(_) => fail :out_of_budget(budget)
      karp_miller.Overflow(overflow) => fail :overflow(@place_set.key_at(overflow.place))
    }
  }

  proof search_describes_net(self, start, rules, first, states)
  Analysis { places: @place_set, states }
}

// Returns whether some reachable marking has at least the target's tokens, all at the same time.
pub fn Analysis.can_cover(self, target: Marking<Place>) -> Bool fails QueryError<Place> {
  if unknown_place(@places, target) is some(place) { fail :unknown_place(place) }
  wanted = state_of(@places, target)
  @states.any(state => covers(state, wanted))
}

// Returns the most tokens that a place has in any reachable marking, or that there's no most.
pub fn Analysis.bound(self, place: Place) -> Bound fails QueryError<Place> {
  number = @places.position(place) else fail :unknown_place(place)
  var most: u64 = 0
  for state in @states { most = max(most, state[number]) }
  if most == omega { :unbounded } else { :at_most(Int(most)) }
}

// Returns the places that can grow without bound, in the net's order.
pub fn Analysis.unbounded_places(self) -> List<Place> {
  var unbounded = List<Place>()
  for number in 0..@places.size {
    if @states.any(state => state[number] == omega) { unbounded.push(@places.key_at(number)) }
  }

  unbounded
}

// Returns a place that has tokens, but isn't one of these.
fn unknown_place<Place: Key + Copy + Owned>(places: Set<Place>, marking: Marking<Place>) -> Place? {
  claim if result is some(place) {
    not places.has(place) and marking.tokens(place) > 0
  } else {
    is_within(marking, places)
  }

  for place, _ in marking.counts {
    if not places.has(place) { return place }
  }

  none
}

fn state_of<Place: Key + Copy + Owned>(places: Set<Place>, marking: Marking<Place>) -> State {
  claim stands_for(result, places, marking)

  List.filled_by(places.size, number => u64(marking.tokens(places.key_at(number))))
}

fn Net.rules(self) -> List<Rule> {
  claim result.size == @arcs.size
  claim every step, rule in result { @arcs.value_at(step).are_numbered_as(rule, @place_set) }

  var rules = List<Rule>()
  for step in 0..@arcs.size {
    invariant rules.size == step
    invariant every done, rule in rules { @arcs.value_at(done).are_numbered_as(rule, @place_set) }

    arcs = @arcs.value_at(step)
    rules.push(Rule {
      inputs: numbered(@place_set, arcs.inputs),
      outputs: numbered(@place_set, arcs.outputs),
    })
  }

  rules
}

// Returns the same tokens, with each place replaced by its position.
fn numbered<Place: Key + Copy + Owned>(
  places: Set<Place>,
  marking: Marking<Place>,
) -> Marking<Int> {
  claim every number in 0..places.size {
    result.tokens(number) == marking.tokens(places.key_at(number))
  }

  var by_number = Marking<Int>.new()
  for place, count in marking.counts {
    invariant every number in 0..places.size {
      by_number.tokens(number)
        == if _rest.has(places.key_at(number)) { 0 } else { marking.tokens(places.key_at(number)) }
    }

    by_number.set(
      places.position(place) else panic("every arc leads to one of the net's places"),
      count,
    )
  }

  by_number
}
