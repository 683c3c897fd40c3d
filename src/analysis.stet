// Which tokens a net can ever hold, and which of its places can grow without bound.

part of petri

// Why an analysis has no answer.
// - `:unknown_place`: the start has tokens in a place that the net doesn't have.
// - `:out_of_budget`: it needs more work than this budget allows.
// - `:overflow`: the place can get more tokens than an Int holds. It may be bounded or not.
pub type AnalysisError<Place: Owned> = unknown_place(Place) | out_of_budget(Int) | overflow(Place)

AnalysisError<Place: Owned + Shown> is Shown {
  fn text(self) -> Text {
    match self {
      :unknown_place(place) => "the net doesn't have the place {place}"
      :out_of_budget(budget) => "the analysis needs more work than its budget of {budget}"
      :overflow(place) => "the place {place} can get more tokens than an Int can hold"
    }
  }
}

// The most tokens that a place can hold. Some reachable marking has exactly an `:at_most`'s count.
pub type Bound = at_most(Count) | unbounded

// A completed analysis of a net, from one starting marking. A state's first counts are the places',
// and any others are for their capacities.
pub type Analysis<Place: Key + Copy + Owned> { places: Set<Place>, states: List<State> }
  claim @states.size > 0 and every state in @states { state.size >= @places.size and fits(state) }

// Works out all that the net can reach from a marking, within its capacities. A unit of the budget
// is about one place's count or one arc being read, so the budget limits both time and memory,
// whatever the net's size. Only numbering the places and arcs, which is done once before the
// search, isn't paid for.
pub fn Net.analyze(self, start: Marking<Place>, budget: Int) -> Analysis<Place>
    fails AnalysisError<Place> {
  claim never panics

  // It searches once, on the budget that it was given, and `explore` is proved to keep to that.
  claim karp_miller.explore.calls.size <= 1
  claim before karp_miller.explore(_, work) { work.left == budget }
  claim if fails :out_of_budget(given) {
    given == budget and karp_miller.explore failed OutOfBudget
  }

  claim if budget <= 0 { fails :out_of_budget(_) or fails :unknown_place(_) }

  // It names exactly the places that can grow without bound.
  claim if succeeds and result.unbounded_places() returns named {
    every place: Place { named.has(place) == @is_unbounded(start, place) }
  }

  // Each place of the net gets its exact bound.
  claim if succeeds {
    every place: Place {
      if @has_place(place) {
        match result.bound(place) {
          :at_most(most) => @holds_at_most(start, place, most)
          :unbounded => @is_unbounded(start, place)
        }
      }
    }
  }

  // It says that a target can be covered exactly when it can.
  claim if succeeds {
    every target: Marking<Place> {
      if @has_places_of(target) { result.can_cover(target) == @is_coverable(start, target) }
    }
  }

  // These two refusals give true reasons.
  claim if fails :unknown_place(place) { start.tokens(place) > 0 and not @has_place(place) }
  claim if fails :overflow(place) { @can_hold(start, place, Int.max_value() + 1) }

  if unknown_place(@place_set, start) is some(place) { fail :unknown_place(place) }
  slotted = @slotted(start)
  proof overflows_are_real(self, start, slotted)
  analysis = analysis_of(@place_set, slotted, budget)
  proof search_describes_net(self, start, slotted, analysis.states)
  prove every place: Place {
    @is_unbounded(start, place) == (analysis.peak(place) == omega)
      and (analysis.peak(place) == omega or @holds_at_most(start, place, analysis.peak(place)))
  } by {
    bound_is_exact(self, start, analysis, place)
  }

  prove every target: Marking<Place> {
    if @has_places_of(target) { analysis.has_cover(target) == @is_coverable(start, target) }
  } by {
    cover_is_exact(self, start, analysis, target)
  }

  analysis
}

// An importer proves Analysis's claim again, in the function that makes one. In `analyze` they
// could need its lemmas too, which don't go through for every type of place.
fn analysis_of<Place: Key + Copy + Owned>(
  places: Set<Place>,
  slotted: SlottedNet,
  budget: Int,
) -> Analysis<Place> fails AnalysisError<Place> {
  require slotted.width == places.size

  var work = Budget { left: budget }
  states = searched(places, budget, () => karp_miller.explore(slotted.net, edit work))
  Analysis { places, states }
}

// Makes a search of a numbered net, and reports its failures by the user's own places.
fn searched<Place: Key + Copy + Owned, Found>(
  places: Set<Place>,
  budget: Int,
  search: fn() -> Found fails OutOfBudget | karp_miller.Overflow,
) -> Found fails AnalysisError<Place> {
  search() catch e {
    match e {
      OutOfBudget(_) => fail :out_of_budget(budget)
      karp_miller.Overflow(overflow) => fail :overflow(places.key_at(overflow.place))
    }
  }
}

// Returns whether some reachable marking has at least the target's tokens, all at the same time.
pub fn Analysis.can_cover(self, target: Marking<Place>) -> Bool fails QueryError<Place> {
  claim never panics
  claim terminates
  claim succeeds == has_tokens_only_in(target, @places)
  claim if succeeds { result == @has_cover(target) }

  if unknown_place(@places, target) is some(place) { fail :unknown_place(place) }
  wanted = state_of(@places, target)
  @states.any(state => covers(state[..wanted.size], wanted))
}

// Returns the most tokens that a place has in any reachable marking, or that there's no most.
pub fn Analysis.bound(self, place: Place) -> Bound fails QueryError<Place> {
  claim never panics
  claim terminates
  claim succeeds == @places.has(place)
  claim if succeeds {
    match result {
      :at_most(most) => @peak(place) == most
      :unbounded => @peak(place) == omega
    }
  }

  number = @places.position(place) else fail :unknown_place(place)
  var most: u64 = 0
  for state in @states {
    // An importer needs this written out, to prove that `Int(most)` never panics.
    invariant most == omega or most <= Int.max_value()

    most = max(most, state[number])
  }

  if most == omega { :unbounded } else { :at_most(Int(most)) }
}

// Returns the places that can grow without bound, in the net's order.
pub fn Analysis.unbounded_places(self) -> List<Place> {
  claim never panics
  claim terminates
  claim every place: Place { result.has(place) == (@peak(place) == omega) }

  var unbounded = List<Place>()
  for number in 0..@places.size {
    if @states.any(state => state[number] == omega) { unbounded.push(@places.key_at(number)) }
  }

  unbounded
}

// Whether some sequence of firings leaves at least the target's tokens in every place.
pub spec fn Net.is_coverable(self, start: Marking<Place>, target: Marking<Place>) -> Bool {
  any run: Run<Transition> {
    @can_run(start, run.steps) and every place: Place {
      @tokens_after(start, run.steps, place) >= target.tokens(place)
    }
  }
}

// Whether some sequence of firings leaves at least this many tokens in a place.
pub spec fn Net.can_hold(self, start: Marking<Place>, place: Place, count: Int) -> Bool {
  any run: Run<Transition> {
    @can_run(start, run.steps) and @tokens_after(start, run.steps, place) >= count
  }
}

// Whether a place can get this many tokens, and no more.
pub spec fn Net.holds_at_most(self, start: Marking<Place>, place: Place, most: Int) -> Bool {
  @can_hold(start, place, most) and not @can_hold(start, place, most + 1)
}

// Whether a place can get any number of tokens, even one that's beyond an Int.
pub spec fn Net.is_unbounded(self, start: Marking<Place>, place: Place) -> Bool {
  every many: Amount { @can_hold(start, place, many.value) }
}
