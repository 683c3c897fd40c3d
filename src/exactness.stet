// Carries the search's proofs over from numbered places and rules to the user's own types. None of
// this is compiled.

part of petri

// Whether a state has a marking's tokens, in the order of the places.
spec fn stands_for<Place: Key + Copy + Owned>(
  state: [u64],
  places: Set<Place>,
  marking: Marking<Place>,
) -> Bool {
  state.size == places.size
    and every number in 0..places.size { state[number] == marking.tokens(places.key_at(number)) }
}

spec fn is_within<Place: Key + Copy + Owned>(marking: Marking<Place>, places: Set<Place>) -> Bool {
  every place: Place { places.has(place) or marking.tokens(place) == 0 }
}

// Whether a rule has a transition's arcs, in the order of the places.
spec fn Arcs.are_numbered_as(self, rule: Rule, places: Set<Place>) -> Bool {
  every number in 0..places.size {
    rule.takes(number) == @inputs.tokens(places.key_at(number))
      and rule.gives(number) == @outputs.tokens(places.key_at(number))
  }
}

// Whether the first places of some rules and a state have the net's arcs and its start.
spec fn Net.is_numbered_in(self, start: Marking<Place>, rules: [Rule], first: [u64]) -> Bool {
  is_within(start, @place_set)
    and first.size >= @place_set.size
    and (every number in 0..@place_set.size {
      first[number] == start.tokens(@place_set.key_at(number))
    })
    and rules.size == @arcs.size
    and every step, rule in rules { @arcs.value_at(step).are_numbered_as(rule, @place_set) }
}

// Whether they also have no other places.
spec fn Net.is_numbered_as(self, start: Marking<Place>, rules: [Rule], first: [u64]) -> Bool {
  first.size == @place_set.size and @is_numbered_in(start, rules, first)
}

// Whether the search's input says the same as the net, its capacities and its start.
spec fn Net.is_slotted_as(self, start: Marking<Place>, slotted: SlottedNet) -> Bool {
  slotted.width == @place_set.size
    and @is_numbered_in(start, slotted.net.rules, slotted.net.start)
    and every number in 0..@place_set.size {
      slotted.capacities.get(number) == @capacity_of(@place_set.key_at(number))
    }
}

// Whether the steps are the positions of a run's transitions.
spec fn Net.are_steps_of(self, steps: [Int], run: [Transition]) -> Bool {
  steps.size == run.size
    and every at, step in steps { 0 <= step < @arcs.size and @arcs.key_at(step) == run[at] }
}

spec fn run_of<Place: Key + Copy + Owned, Transition: Key + Copy + Owned>(
  net: Net<Place, Transition>,
  steps: [Int],
) -> [Transition] {
  require every step in steps { 0 <= step < net.arcs.size }
  claim net.are_steps_of(steps, result)

  last = steps.last() else return []
  run_of(net, steps[..steps.size - 1]) + [net.arcs.key_at(last)]
}

// Whether a run leaves the same tokens as some steps do.
spec fn Net.ends_alike(
  self,
  start: Marking<Place>,
  run: [Transition],
  rules: [Rule],
  first: [u64],
  steps: [Int],
) -> Bool {
  first.size >= @place_set.size and every number in 0..@place_set.size {
    @tokens_after(start, run, @place_set.key_at(number))
      == first[number] + runs.effect(rules, steps, number)
  }
}

// A place that the net doesn't have stays empty.
proof fn stays_empty<Place: Key + Copy + Owned, Transition: Key + Copy + Owned>(
  net: Net<Place, Transition>,
  start: Marking<Place>,
  run: [Transition],
  place: Place,
) {
  require is_within(start, net.place_set), not net.has_place(place)
  claim net.tokens_after(start, run, place) == 0
}

// The arcs move the same tokens, and a run that the net allows has all that they need.
proof fn runs_by_arcs<Place: Key + Copy + Owned, Transition: Key + Copy + Owned>(
  net: Net<Place, Transition>,
  start: Marking<Place>,
  run: [Transition],
  rules: [Rule],
  first: [u64],
  steps: [Int],
) {
  require net.is_numbered_in(start, rules, first), net.are_steps_of(steps, run)
  decreases steps.size
  claim net.ends_alike(start, run, rules, first, steps)
  claim if net.can_run(start, run) {
    every number in 0..net.place_set.size { runs.need(rules, steps, number) <= first[number] }
  }

  if steps.last() is some(step) {
    places = net.place_set
    last = run[run.size - 1]
    runs_by_arcs(net, start, run[..run.size - 1], rules, first, steps[..steps.size - 1])
    prove every number in 0..places.size {
      rules[step].takes(number) == net.consumes(last, places.key_at(number))
        and rules[step].change(number) == net.change(last, places.key_at(number))
    }
  }
}

// With slots, the steps can run exactly when the net allows it.
proof fn runs_alike<Place: Key + Copy + Owned, Transition: Key + Copy + Owned>(
  net: Net<Place, Transition>,
  start: Marking<Place>,
  run: [Transition],
  slotted: SlottedNet,
  steps: [Int],
) {
  require net.is_slotted_as(start, slotted), net.are_steps_of(steps, run)
  decreases steps.size
  claim net.ends_alike(start, run, slotted.net.rules, slotted.net.start, steps)
  claim net.can_run(start, run) == runs.can_run(slotted.net.rules, slotted.net.start, steps)

  (rules, first) = (slotted.net.rules, slotted.net.start)
  runs_by_arcs(net, start, run, rules, first, steps)
  if steps.last() is some(step) {
    places = net.place_set
    last = run[run.size - 1]
    earlier = run[..run.size - 1]
    earlier_steps = steps[..steps.size - 1]
    runs_alike(net, start, earlier, slotted, earlier_steps)
    slot_runs.slots_are_room(slotted, steps)
    prove every number in 0..places.size {
      slot_runs.allows(slotted, earlier_steps, rules[step], number) == net.allows(
        last,
        places.key_at(number),
        net.tokens_after(start, earlier, places.key_at(number)),
      )
    }

    if runs.can_run(rules, first, steps) {
      prove every place: Place {
        net.allows(last, place, net.tokens_after(start, earlier, place))
      } by {
        if places.position(place) is none { stays_empty(net, start, earlier, place) }
      }
    }
  }
}

proof fn has_every_transition<Place: Key + Copy + Owned, Transition: Key + Copy + Owned>(
  net: Net<Place, Transition>,
  start: Marking<Place>,
  run: [Transition],
) {
  require net.can_run(start, run)
  decreases run.size
  claim every transition in run { net.has_transition(transition) }

  if run.size > 0 { has_every_transition(net, start, run[..run.size - 1]) }
}

// Whether a state has all that a run leaves.
spec fn Net.ends_below(self, start: Marking<Place>, run: [Transition], state: [u64]) -> Bool {
  state.size >= @place_set.size and every number in 0..@place_set.size {
    state[number] == omega or @tokens_after(start, run, @place_set.key_at(number)) <= state[number]
  }
}

// Whether a run leaves all that a state has, with `many` for each omega.
spec fn Net.ends_above(
  self,
  start: Marking<Place>,
  run: [Transition],
  state: [u64],
  many: Int,
) -> Bool {
  state.size >= @place_set.size and every number in 0..@place_set.size {
    if state[number] == omega {
      @tokens_after(start, run, @place_set.key_at(number)) >= many
    } else {
      @tokens_after(start, run, @place_set.key_at(number)) >= state[number]
    }
  }
}

// Whether each run ends below one of the states, and runs end above each state.
spec fn Net.is_described_by(self, start: Marking<Place>, states: [State]) -> Bool {
  opaque

  (every run: Run<Transition> {
    if @can_run(start, run.steps) {
      any state in states { @ends_below(start, run.steps, state) }
    }
  })
    and every state in states {
      every many: Amount { @can_attain(start, state, many.value) }
    }
}

spec fn Net.can_attain(self, start: Marking<Place>, state: [u64], many: Int) -> Bool {
  any run: Run<Transition> {
    @can_run(start, run.steps) and @ends_above(start, run.steps, state, many)
  }
}

proof fn genuine_can_be_attained<Place: Key + Copy + Owned, Transition: Key + Copy + Owned>(
  net: Net<Place, Transition>,
  start: Marking<Place>,
  slotted: SlottedNet,
  state: [u64],
  many: Int,
) {
  require net.is_slotted_as(start, slotted),
    pumping.is_genuine(slotted.net.rules, slotted.net.start, state)
  claim net.can_attain(start, state, many)

  prove every numbered: runs.Run {
    if pumping.attains(slotted.net.rules, slotted.net.start, numbered.steps, state, many) {
      net.can_attain(start, state, many)
    }
  } by {
    run = Run<Transition> { steps: run_of(net, numbered.steps) }
    runs_alike(net, start, run.steps, slotted, numbered.steps)
  }
}

proof fn search_describes_net<Place: Key + Copy + Owned, Transition: Key + Copy + Owned>(
  net: Net<Place, Transition>,
  start: Marking<Place>,
  slotted: SlottedNet,
  states: [State],
) {
  require net.is_slotted_as(start, slotted),
    closure.misses_nothing(slotted.net.rules, slotted.net.start, states)
  require every state in states {
    pumping.is_genuine(slotted.net.rules, slotted.net.start, state)
  }

  claim net.is_described_by(start, states)

  prove every run: Run<Transition> {
    if net.can_run(start, run.steps) {
      any state in states { net.ends_below(start, run.steps, state) }
    }
  } by {
    has_every_transition(net, start, run.steps)
    numbered = runs.Run {
      steps: run.steps.map(transition => net.arcs.position(transition) else -1),
    }

    runs_alike(net, start, run.steps, slotted, numbered.steps)
  }

  prove every state in states {
    every many: Amount { net.can_attain(start, state, many.value) }
  } by {
    genuine_can_be_attained(net, start, slotted, state, many.value)
  }
}
