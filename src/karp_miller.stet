// The Karp-Miller search, which describes all that a net can reach by finitely many states.
//
// It drops a new state if one that it has found covers it, and doesn't expand a state that a later
// one covers. It never deletes a state or its descendants, since pruning of that kind is known to
// lose reachable markings.

import ./budget { Budget, OutOfBudget }
import ./state_index { StateIndex }
import ./states { Rule, State, accelerate, covers, omega, overflowing_place }

// The place with this number can get more tokens than an Int holds.
pub data Overflow { place: Int }

// A state that's waiting to be expanded.
type Pending { omegas: Size, at: Size }

// A state with more omegas is likely to cover others, which then needn't be expanded at all.
fn goes_first(a: Pending, b: Pending) -> Bool {
  a.omegas > b.omegas or (a.omegas == b.omegas and a.at < b.at)
}

type Search { found: StateIndex, parents: List<Size?>, pending: Heap<Pending> }

// Returns states that cover every reachable marking, and that cover nothing which a reachable
// marking doesn't.
pub fn explore(rules: [Rule], start: State, edit budget: Budget) -> List<State>
    fails OutOfBudget | Overflow {
  budget.spend(start.size)
  var search = Search { found: StateIndex.new(start), parents: [none], pending: Heap() }
  search.pending.push(Pending { omegas: 0, at: 0 }, goes_first)
  while search.pending.pop(goes_first) is some(next) {
    state = copy search.found.states[next.at]
    if search.found.find_cover(state, next.at + 1, edit budget) is not none { continue }
    for rule in rules {
      budget.spend(rule.inputs.counts.size)
      if rule.is_enabled(state) {
        budget.spend(state.size)
        search.visit(rule.successor(state), next.at, edit budget)
      }
    }
  }

  search.found.states
}

// Records a successor of the state at `parent`, unless it adds nothing to what's been found.
fn Search.visit(edit self, take state: State, parent: Size, edit budget: Budget)
    fails OutOfBudget | Overflow {
  if @found.find_cover(state, 0, edit budget) is not none { return }
  var ancestor: Size? = parent
  while ancestor is some(at) {
    budget.spend(state.size)
    if covers(state, @found.states[at]) { accelerate(edit state, @found.states[at]) }
    ancestor = @parents[at]
  }

  // This comes after acceleration, since a count that has become omega needn't fit.
  if overflowing_place(state) is some(place) { fail Overflow { place } }
  omegas = state.count(count => count == omega)
  @pending.push(Pending { omegas, at: @found.states.size }, goes_first)
  @parents.push(parent)
  @found.add(state, edit budget)
}
