// Which state each state was reached from, with shortcuts for searching a long line of ancestors.

import ./budget { Budget, OutOfBudget }
import ./states { State, accelerate, covers, is_at_least }

// A state's links. Its shortcut passes over `span` states, starting with itself, and `floor` has
// their least counts. So a state that doesn't cover the floor covers none of them.
type Links { parent: Size?, shortcut: Size?, span: Size, floor: State }

// The links of each state, by its position among those that were found.
pub type Ancestry { links: List<Links> }

pub fn Ancestry.new(start: State) -> Ancestry {
  Ancestry { links: [Links { parent: none, shortcut: none, span: 1, floor: start }] }
}

// Records the parent of the next state.
pub fn Ancestry.add(edit self, state: State, parent: Size) {
  var links = Links { parent, shortcut: parent, span: 1, floor: state }

  // Joining two equal spans, as in a skew binary number, keeps any ancestor a few shortcuts away.
  near = @links[parent]
  if near.shortcut is some(at) and @links[at].span == near.span {
    far = @links[at]
    links.shortcut = far.shortcut
    links.span = 1 + near.span + far.span
    for place, edit count in links.floor {
      count = min(count, min(near.floor[place], far.floor[place]))
    }
  }

  @links.push(links)
}

// Accelerates a successor of the state at `parent` by each of its ancestors that it covers.
pub fn Ancestry.accelerated(
  self,
  found: [State],
  successor: State,
  parent: Size,
  edit budget: Budget,
) -> State fails OutOfBudget {
  claim if succeeds { is_at_least(result, successor) }

  var state = copy successor, ancestor: Size? = parent
  while ancestor is some(at) {
    invariant is_at_least(state, successor)

    budget.spend(state.size)
    links = @links[at]
    if covers(state, links.floor) {
      budget.spend(state.size)
      if covers(state, found[at]) { accelerate(edit state, found[at]) }
      ancestor = links.parent
    } else {
      ancestor = links.shortcut
    }
  }

  state
}
