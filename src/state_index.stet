// The states that a search has found, indexed so that one which covers a target is quick to find.
//
// The index is a crit-bit tree over the counts' interleaved bits, so it keeps similar states
// together and needs no balancing. Each fork knows the greatest counts beneath it, which lets a
// lookup pass over whole subtrees.

import ./budget { Budget, OutOfBudget }
import ./states { State, covers, is_at_least }

// One bit of one place's count.
type Split { bit: Int, place: Size }

type Link = leaf(Size) | fork(Size)

// The states beneath a fork agree on every bit that comes before its split. That only makes lookups
// quick. Their answers rest on the maxima, and on `beneath`, which has those states' positions.
type Fork { split: Split, sides: [Link; 2], maxima: State, beneath: ProofOnly<List<Int>> }

pub type StateIndex { pub readonly states: List<State>, forks: List<Fork>, root: Link }

pub fn StateIndex.new(take first: State) -> StateIndex {
  claim result.states == [first] and result.is_valid(first.size)

  StateIndex { states: [first], forks: [], root: :leaf(0) }
}

// Returns the position of a state that covers the target, ignoring those before `first`.
pub fn StateIndex.find_cover(self, target: [u64], first: Size, edit budget: Budget) -> Size?
    fails OutOfBudget {
  proved require @is_valid(target.size)
  claim never panics
  claim budget.remains_of(old budget)
    and if succeeds { budget.spent_since(old budget) > target.size }
  claim terminates
  claim covers.calls.size * (target.size + 1) <= budget.spent_since(old budget)
  claim if fails { budget.is_used_up(target.size) }
  claim if succeeds and result is some(at) {
    first <= at < @states.size and is_at_least(@states[at], target)
  }

  // It never misses a cover.
  claim if succeeds and result is none {
    every at in first..@states.size { not is_at_least(@states[at], target) }
  }

  // Most covered targets have been seen before, and this finds those with one comparison.
  nearest = @nearest(target, edit budget)
  budget.spend(target.size)
  if nearest >= first and covers(@states[nearest], target) { return nearest }

  var links: List<Link> = [@root]
  while links.pop() is some(link) {
    decreases max(budget.left, 0)
    invariant covers.calls.size * (target.size + 1) <= budget.spent_since(old budget)
    invariant every each in links { @has_link(each) }
    invariant every at in first..@states.size {
      if is_at_least(@states[at], target) {
        any each in links { @states_under(each).has(at) }
      }
    }

    budget.spend(target.size)
    match link {
      :leaf(at) => if at >= first and covers(@states[at], target) { return at }
      :fork(at) => if covers(@forks[at].maxima, target) { links.extend(@forks[at].sides) }
    }
  }

  none
}

// Adds a state that differs from all the others.
pub fn StateIndex.add(edit self, take state: State, edit budget: Budget) fails OutOfBudget {
  proved require @is_valid(state.size) and not @states.has(state)
  claim never panics
  claim budget.remains_of(old budget)
  claim terminates
  claim raise.calls.size * (state.size + 1) <= budget.spent_since(old budget)
  claim if fails { budget.is_used_up(state.size) and @states == old @states }
  claim if succeeds { budget.spent_since(old budget) > state.size }
  claim if succeeds { @states == old @states + [state] and @is_valid(state.size) }

  nearest = @nearest(state, edit budget)
  split = first_difference(@states[nearest], state) else panic("no state is added twice")

  var link = @root, parent: Size? = none
  while link is :fork(at) and @forks[at].split.comes_before(split) {
    decreases max(budget.left, 0)
    invariant raise.calls.size * (state.size + 1) <= budget.spent_since(old budget)
    invariant @states == old @states and @is_well_formed(state.size) and @has_link(link)
    invariant @is_making_room(state, parent, link)

    budget.spend(state.size)
    edit fork = @forks[at]
    raise(edit fork.maxima, state)
    fork.beneath = proof_only(fork.beneath + [@states.size])
    (parent, link) = (at, fork.sides[fork.split.side_of(state)])
  }

  budget.spend(state.size)
  var fork = Fork {
    split,
    sides: [link, link],
    maxima: @maxima_of(link),
    beneath: proof_only(@states_under(link) + [@states.size]),
  }

  fork.sides[split.side_of(state)] = :leaf(@states.size)
  raise(edit fork.maxima, state)
  if parent is some(at) {
    @forks[at].sides[@forks[at].split.side_of(state)] = :fork(@forks.size)
  } else {
    @root = :fork(@forks.size)
  }

  @forks.push(fork)
  @states.push(state)
}

// Returns the position of a state that shares the most leading bits with the target.
fn StateIndex.nearest(self, target: [u64], edit budget: Budget) -> Size fails OutOfBudget {
  proved require @is_well_formed(target.size)
  claim never panics
  claim budget.remains_of(old budget)
  claim terminates
  claim Split.side_of.calls.size <= budget.spent_since(old budget)
  claim if fails { budget.is_used_up(target.size) }
  claim if succeeds { result < @states.size }

  var link = @root
  loop {
    decreases max(budget.left, 0)

    budget.spend(1)
    match link {
      :leaf(at) => return at
      :fork(at) => link = @forks[at].sides[@forks[at].split.side_of(target)]
    }
  }
}

fn StateIndex.maxima_of(self, link: Link) -> State {
  match link {
    :leaf(at) => @states[at]
    :fork(at) => @forks[at].maxima
  }
}

fn raise(edit maxima: [u64], state: [u64]) {
  proved require maxima.size == state.size
  claim is_at_least(maxima, old maxima) and is_at_least(maxima, state)

  for place, count in state { maxima[place] = max(maxima[place], count) }
}

fn Split.side_of(self, state: [u64]) -> Int { Int((state[@place] >> @bit) & 1) }

// The high bits of every place come before the low bits of any.
fn Split.comes_before(self, other: Split) -> Bool {
  @bit > other.bit or (@bit == other.bit and @place < other.place)
}

fn first_difference(a: [u64], b: [u64]) -> Split? {
  proved require a.size == b.size
  claim if result is some(split) { split.is_for_width(a.size) } else { a == b }

  var first = Split { bit: -1, place: 0 }
  for place, count in a {
    bit = 63 - (count ^ b[place]).leading_zeros()
    if bit > first.bit { first = Split { bit, place } }
  }

  if first.bit >= 0 { first } else { none }
}

// Whether every state has this many places and can be found from the root.
pub spec fn StateIndex.is_valid(self, width: Int) -> Bool {
  opaque

  @is_well_formed(width)
    and (every at in 0..@states.size { @states_under(@root).has(at) })
    and every fork in @forks {
      every at in fork.beneath {
        0 <= at < @states.size and is_at_least(fork.maxima, @states[at]) and @passes_down(fork, at)
      }
    }
}

// Whether every link and split leads somewhere, and every list of counts has this many.
spec fn StateIndex.is_well_formed(self, width: Int) -> Bool {
  @has_link(@root) and (every state in @states { state.size == width }) and every fork in @forks {
    fork.maxima.size == width
      and fork.split.is_for_width(width)
      and @has_link(fork.sides[0])
      and @has_link(fork.sides[1])
  }
}

// Whether the index is valid, apart from a new state that has come down as far as `parent`, and
// goes to `link` next.
spec fn StateIndex.is_making_room(self, state: [u64], parent: Size?, link: Link) -> Bool {
  new = @states.size
  (every at in 0..new { @states_under(@root).has(at) })
    and (if parent is some(at) {
      @states_under(@root).has(new)
        and at < @forks.size
        and 0 <= @forks[at].split.place < state.size
        and @forks[at].sides[@forks[at].split.side_of(state)] == link
    } else {
      link == @root
    })
    and every number, fork in @forks {
      every at in fork.beneath {
        0 <= at <= new
          and is_at_least(fork.maxima, if at == new { state } else { @states[at] })
          and (@passes_down(fork, at) or (at == new and parent == number))
      }
    }
}

spec fn StateIndex.has_link(self, link: Link) -> Bool {
  match link {
    :leaf(at) => at < @states.size
    :fork(at) => at < @forks.size
  }
}

// The positions of the states that a link leads to.
spec fn StateIndex.states_under(self, link: Link) -> [Int] {
  match link {
    :leaf(at) => [at]
    :fork(at) => if @forks.get(at) is some(fork) { fork.beneath } else { [] }
  }
}

spec fn StateIndex.passes_down(self, fork: Fork, at: Int) -> Bool {
  @states_under(fork.sides[0]).has(at) or @states_under(fork.sides[1]).has(at)
}

spec fn Split.is_for_width(self, width: Int) -> Bool { 0 <= @bit < 64 and @place < width }
