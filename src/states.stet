// The states of a Karp-Miller search, in which places are numbered and a count may be omega.

import ./marking { Marking }

// Stands for "as many tokens as you like". It's above the sum of any two Counts, so a count that
// has just overflowed an Int is still exact, and can't be taken for it.
pub const omega: u64 = 0xffff_ffff_ffff_ffff

// A count for each place.
pub type State = List<u64>

// A transition's arcs, by the numbers of their places.
pub data Rule { inputs: Marking<Int>, outputs: Marking<Int> }

// Returns whether a state has at least another's count in every place.
pub fn covers(state: [u64], other: [u64]) -> Bool {
  require state.size == other.size
  claim result == is_at_least(state, other)

  for place, count in state {
    if count < other[place] { return false }
  }

  true
}

// Returns whether each of the rule's arcs is at one of this many places.
pub fn Rule.has_places_below(self, width: Int) -> Bool {
  claim result == @is_for_width(width)

  @inputs.counts.all((place, _) => 0 <= place < width)
    and @outputs.counts.all((place, _) => 0 <= place < width)
}

pub fn Rule.is_enabled(self, state: [u64]) -> Bool {
  proved require @is_for_width(state.size)
  claim result == @can_fire(state)

  @inputs.counts.all((place, weight) => state[place] >= u64(weight))
}

// Returns the state after an enabled rule fires. An omega stays as it is.
pub fn Rule.successor(self, state: [u64]) -> State {
  proved require fits(state) and @is_for_width(state.size) and @can_fire(state)
  claim never panics
  claim @leads_to(state, result)

  var next = copy state
  for place, weight in @inputs.counts {
    invariant next.size == state.size and every each, count in state {
      next[each] + (if count == omega or _rest.has(each) { 0 } else { @takes(each) }) == count
    }

    if state[place] != omega { next[place] -= u64(weight) }
  }

  for place, weight in @outputs.counts {
    invariant next.size == state.size and every each, count in state {
      next[each]
          - (if count == omega {
            0
          } else if _rest.has(each) {
            -@takes(each)
          } else {
            @change(each)
          })
        == count
    }

    if state[place] != omega { next[place] += u64(weight) }
  }

  next
}

// Puts omega wherever a state has more than an earlier one, which it covers and was reached from.
// The firings between the two can be repeated forever, and add to those places each time.
pub fn accelerate(edit state: State, earlier: [u64]) {
  require state.size == earlier.size
  claim state.size == earlier.size
  claim every place, count in old state {
    state[place] == if count > earlier[place] { omega } else { count }
  }

  for place, count in earlier {
    if state[place] > count { state[place] = omega }
  }
}

// Returns a place whose count is finite, but too large for an Int.
pub fn overflowing_place(state: [u64]) -> Int? {
  claim (result is none) == fits(state)
  claim if result is some(place) {
    0 <= place < state.size and Int.max_value() < state[place] < omega
  }

  state.find_where(count => count != omega and count > u64(Int.max_value()))
}

pub spec fn is_at_least(state: [u64], other: [u64]) -> Bool {
  state.size == other.size and every place, count in other { state[place] >= count }
}

// Whether each finite count fits in an Int.
pub spec fn fits(state: [u64]) -> Bool {
  every count in state { count == omega or count <= Int.max_value() }
}

// Whether each of a rule's arcs is at one of this many places.
pub spec fn Rule.is_for_width(self, width: Int) -> Bool {
  (every place, _ in @inputs.counts { 0 <= place < width })
    and every place, _ in @outputs.counts { 0 <= place < width }
}

pub spec fn Rule.takes(self, place: Int) -> Int { @inputs.counts.get(place) else 0 }

pub spec fn Rule.gives(self, place: Int) -> Int { @outputs.counts.get(place) else 0 }

pub spec fn Rule.change(self, place: Int) -> Int { @gives(place) - @takes(place) }

pub spec fn Rule.can_fire(self, state: [u64]) -> Bool {
  every place, count in state { count >= @takes(place) }
}

// Whether firing the rule turns one state into the next.
pub spec fn Rule.leads_to(self, state: [u64], next: [u64]) -> Bool {
  next.size == state.size and every place, count in state {
    if count == omega {
      next[place] == omega
    } else {
      next[place] != omega and next[place] == count + @change(place)
    }
  }
}
