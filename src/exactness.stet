// Why a finished search's states describe just what the user's net can reach. None of this is
// compiled.

part of petri

// Whether a state has all that a run leaves.
spec fn Net.ends_below(self, start: Marking<Place>, run: [Transition], state: [u64]) -> Bool {
  state.size >= @place_set.size and every number in 0..@place_set.size {
    state[number] == omega or @tokens_after(start, run, @place_set.key_at(number)) <= state[number]
  }
}

// Whether a run leaves all that a state has, with `many` for each omega.
spec fn Net.ends_above(
  self,
  start: Marking<Place>,
  run: [Transition],
  state: [u64],
  many: Int,
) -> Bool {
  state.size >= @place_set.size and every number in 0..@place_set.size {
    if state[number] == omega {
      @tokens_after(start, run, @place_set.key_at(number)) >= many
    } else {
      @tokens_after(start, run, @place_set.key_at(number)) >= state[number]
    }
  }
}

// Whether each run ends below one of the states, and runs end above each state.
spec fn Net.is_described_by(self, start: Marking<Place>, states: [State]) -> Bool {
  opaque

  (every run: Run<Transition> {
    if @can_run(start, run.steps) {
      any state in states { @ends_below(start, run.steps, state) }
    }
  })
    and every state in states {
      every many: Amount { @can_attain(start, state, many.value) }
    }
}

spec fn Net.can_attain(self, start: Marking<Place>, state: [u64], many: Int) -> Bool {
  any run: Run<Transition> {
    @can_run(start, run.steps) and @ends_above(start, run.steps, state, many)
  }
}

proof fn genuine_can_be_attained<Place: Key + Copy + Owned, Transition: Key + Copy + Owned>(
  net: Net<Place, Transition>,
  start: Marking<Place>,
  slotted: SlottedNet,
  state: [u64],
  many: Int,
) {
  require net.is_slotted_as(start, slotted),
    pumping.is_genuine(slotted.net.rules, slotted.net.start, state)
  claim net.can_attain(start, state, many)

  prove every numbered: runs.Run {
    if pumping.attains(slotted.net.rules, slotted.net.start, numbered.steps, state, many) {
      net.can_attain(start, state, many)
    }
  } by {
    run = Run<Transition> { steps: run_of(net, numbered.steps) }
    runs_alike(net, start, run.steps, slotted, numbered.steps)
  }
}

proof fn search_describes_net<Place: Key + Copy + Owned, Transition: Key + Copy + Owned>(
  net: Net<Place, Transition>,
  start: Marking<Place>,
  slotted: SlottedNet,
  states: [State],
) {
  require net.is_slotted_as(start, slotted),
    closure.misses_nothing(slotted.net.rules, slotted.net.start, states)
  require every state in states {
    pumping.is_genuine(slotted.net.rules, slotted.net.start, state)
  }

  claim net.is_described_by(start, states)

  prove every run: Run<Transition> {
    if net.can_run(start, run.steps) {
      any state in states { net.ends_below(start, run.steps, state) }
    }
  } by {
    runs_alike(net, start, run.steps, slotted, steps_of(net, start, run).steps)
  }

  prove every state in states {
    every many: Amount { net.can_attain(start, state, many.value) }
  } by {
    genuine_can_be_attained(net, start, slotted, state, many.value)
  }
}
