// The states that a search has found, indexed so that one which covers a target is quick to find.
//
// The index is a crit-bit tree over the counts' interleaved bits, so it keeps similar states
// together and needs no balancing. Each fork knows the greatest counts beneath it, which lets a
// lookup pass over whole subtrees.

import ./budget { Budget, OutOfBudget }
import ./states { State, covers, is_at_least }

// One bit of one place's count.
type Split { bit: Int, place: Size }

type Link = leaf(Size) | fork(Size)

// The states beneath a fork agree on every bit that comes before its split.
type Fork { split: Split, sides: [Link; 2], ceiling: State }

pub type StateIndex { pub readonly states: List<State>, forks: List<Fork>, root: Link }

pub fn StateIndex.new(take first: State) -> StateIndex {
  claim result.states == [first]

  StateIndex { states: [first], forks: [], root: :leaf(0) }
}

// Returns the position of a state that covers the target, ignoring those before `first`.
pub fn StateIndex.find_cover(self, target: [u64], first: Size, edit budget: Budget) -> Size?
    fails OutOfBudget {
  claim if succeeds and result is some(at) {
    first <= at < @states.size and is_at_least(@states[at], target)
  }

  // Most covered targets have been seen before, and this finds those with one comparison.
  nearest = @nearest(target, edit budget)
  budget.spend(target.size)
  if nearest >= first and covers(@states[nearest], target) { return nearest }

  var links: List<Link> = [@root]
  while links.pop() is some(link) {
    budget.spend(target.size)
    match link {
      :leaf(at) => if at >= first and covers(@states[at], target) { return at }
      :fork(at) => if covers(@forks[at].ceiling, target) { links.extend(@forks[at].sides) }
    }
  }

  none
}

// Adds a state that differs from all the others.
pub fn StateIndex.add(edit self, take state: State, edit budget: Budget) fails OutOfBudget {
  claim if succeeds { @states == old @states + [state] }

  nearest = @nearest(state, edit budget)
  split = first_difference(@states[nearest], state) else panic("no state is added twice")

  var link = @root, parent: Size? = none
  while link is :fork(at) and @forks[at].split.comes_before(split) {
    budget.spend(state.size)
    edit fork = @forks[at]
    raise(edit fork.ceiling, state)
    (parent, link) = (at, fork.sides[fork.split.side_of(state)])
  }

  budget.spend(state.size)
  var fork = Fork { split, sides: [link, link], ceiling: @ceiling_of(link) }
  fork.sides[split.side_of(state)] = :leaf(@states.size)
  raise(edit fork.ceiling, state)
  if parent is some(at) {
    @forks[at].sides[@forks[at].split.side_of(state)] = :fork(@forks.size)
  } else {
    @root = :fork(@forks.size)
  }

  @forks.push(fork)
  @states.push(state)
}

// Returns the position of a state that shares the most leading bits with the target.
fn StateIndex.nearest(self, target: [u64], edit budget: Budget) -> Size fails OutOfBudget {
  var link = @root
  loop {
    budget.spend(1)
    match link {
      :leaf(at) => return at
      :fork(at) => link = @forks[at].sides[@forks[at].split.side_of(target)]
    }
  }
}

fn StateIndex.ceiling_of(self, link: Link) -> State {
  match link {
    :leaf(at) => @states[at]
    :fork(at) => @forks[at].ceiling
  }
}

fn raise(edit ceiling: [u64], state: [u64]) {
  for place, count in state { ceiling[place] = max(ceiling[place], count) }
}

fn Split.side_of(self, state: [u64]) -> Int { Int((state[@place] >> @bit) & 1) }

// The high bits of every place come before the low bits of any.
fn Split.comes_before(self, other: Split) -> Bool {
  @bit > other.bit or (@bit == other.bit and @place < other.place)
}

fn first_difference(a: [u64], b: [u64]) -> Split? {
  var first = Split { bit: -1, place: 0 }
  for place, count in a {
    bit = 63 - (count ^ b[place]).leading_zeros()
    if bit > first.bit { first = Split { bit, place } }
  }

  if first.bit >= 0 { first } else { none }
}
