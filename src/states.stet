// The states of a Karp-Miller search, in which places are numbered and a count may be omega.

import ./marking { Marking }

// Stands for "as many tokens as you like". It's above the sum of any two Counts, so a count that
// has just overflowed an Int is still exact, and can't be taken for it.
pub const omega: u64 = 0xffff_ffff_ffff_ffff

// A count for each place.
pub type State = List<u64>

// A transition's arcs, by the numbers of their places.
pub data Rule { inputs: Marking<Int>, outputs: Marking<Int> }

// Returns whether a state has at least another's count in every place.
pub fn covers(state: [u64], other: [u64]) -> Bool {
  require state.size == other.size

  for place, count in state {
    if count < other[place] { return false }
  }

  true
}

pub fn Rule.is_enabled(self, state: [u64]) -> Bool {
  @inputs.counts.all((place, weight) => state[place] >= u64(weight))
}

// Returns the state after an enabled rule fires. An omega stays as it is.
pub fn Rule.successor(self, state: [u64]) -> State {
  var next = copy state
  for place, weight in @inputs.counts {
    if state[place] != omega { next[place] -= u64(weight) }
  }

  for place, weight in @outputs.counts {
    if state[place] != omega { next[place] += u64(weight) }
  }

  next
}

// Puts omega wherever a state has more than an earlier one, which it covers and was reached from.
// The firings between the two can be repeated forever, and add to those places each time.
pub fn accelerate(edit state: State, earlier: [u64]) {
  require state.size == earlier.size

  for place, count in earlier {
    if state[place] > count { state[place] = omega }
  }
}

// Returns a place whose count is finite, but too large for an Int.
pub fn overflowing_place(state: [u64]) -> Int? {
  state.find_where(count => count != omega and count > u64(Int.max_value()))
}
