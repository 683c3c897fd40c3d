// The Karp-Miller search, which describes all that a net can reach by finitely many states.
//
// It drops a new state if one that it has found covers it, and doesn't expand a state that a later
// one covers. It never deletes a state or its descendants, since pruning of that kind is known to
// lose reachable markings.

import ./ancestry { Ancestry }
import ./budget { Budget, OutOfBudget }
import ./state_index { StateIndex }
import ./states { Rule, State, omega, overflowing_place }

// The place with this number can get more tokens than an Int holds.
pub data Overflow { place: Int }

// A state that's waiting to be expanded.
type Pending { omegas: Size, at: Size }

// A state with more omegas is likely to cover others, which then needn't be expanded at all.
fn goes_first(a: Pending, b: Pending) -> Bool {
  a.omegas > b.omegas or (a.omegas == b.omegas and a.at < b.at)
}

type Search { found: StateIndex, ancestry: Ancestry, pending: Heap<Pending> }

// Returns states that cover every reachable marking, and that cover nothing which a reachable
// marking doesn't.
pub fn explore(rules: [Rule], start: State, edit budget: Budget) -> List<State>
    fails OutOfBudget | Overflow {
  budget.spend(start.size)
  var search = Search {
    found: StateIndex.new(start),
    ancestry: Ancestry.new(start),
    pending: Heap(),
  }

  search.pending.push(Pending { omegas: 0, at: 0 }, goes_first)
  while search.pending.pop(goes_first) is some(next) {
    state = copy search.found.states[next.at]
    if search.found.find_cover(state, next.at + 1, edit budget) is not none { continue }
    for rule in rules {
      budget.spend(rule.inputs.counts.size)
      if rule.is_enabled(state) {
        budget.spend(state.size)
        search.visit(rule.successor(state), next.at, edit budget)
      }
    }
  }

  search.found.states
}

// Records a successor of the state at `parent`, unless it adds nothing to what's been found.
fn Search.visit(edit self, take successor: State, parent: Size, edit budget: Budget)
    fails OutOfBudget | Overflow {
  if @found.find_cover(successor, 0, edit budget) is not none { return }
  state = @ancestry.accelerated(@found.states, successor, parent, edit budget)

  // This comes after acceleration, since a count that has become omega needn't fit.
  if overflowing_place(state) is some(place) { fail Overflow { place } }
  omegas = state.count(count => count == omega)
  @pending.push(Pending { omegas, at: @found.states.size }, goes_first)
  @ancestry.add(state, parent)
  @found.add(state, edit budget)
}
