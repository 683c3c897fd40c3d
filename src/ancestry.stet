// Which state each state was reached from, with shortcuts for searching a long line of ancestors.

import ./budget { Budget, OutOfBudget }
import ./pumping { is_ancestor, is_genuine }
import ./states { Rule, State, accelerate, covers, is_at_least }

// A state's links. Its shortcut passes over `span` states, starting with itself, and `floor` has
// their least counts. So a state that doesn't cover the floor covers none of them.
type Links { parent: Size?, shortcut: Size?, span: Size, floor: State }

// The links of each state, by its position among those that were found.
pub type Ancestry { links: List<Links> }

pub fn Ancestry.new(start: State) -> Ancestry {
  claim result.is_well_formed(start.size)

  Ancestry { links: [Links { parent: none, shortcut: none, span: 1, floor: start }] }
}

// Records the parent of the next state.
pub fn Ancestry.add(
  edit self,
  state: State,
  parent: Size,
  rules: ProofOnly<List<Rule>>,
  found: ProofOnly<List<State>>,
) {
  proved require @describes(rules, found)
    and parent < found.size
    and is_ancestor(rules, found[parent], state)
  proved require @is_well_formed(state.size)
  claim never panics
  claim @describes(rules, found + [state]) and @is_well_formed(state.size)

  var links = Links { parent, shortcut: parent, span: 1, floor: state }

  // Joining two equal spans, as in a skew binary number, keeps any ancestor a few shortcuts away.
  near = @links[parent]
  if near.shortcut is some(at) and @links[at].span == near.span {
    far = @links[at]
    proof pumping.ancestor_of_ancestor(rules, found[at], found[parent], state)

    links.shortcut = far.shortcut
    links.span = 1 + near.span + far.span
    for place, edit count in links.floor {
      count = min(count, min(near.floor[place], far.floor[place]))
    }
  }

  @links.push(links)
}

// Accelerates a successor of the state at `parent` by each of its ancestors that it covers.
pub fn Ancestry.accelerated(
  self,
  found: [State],
  successor: State,
  parent: Size,
  edit budget: Budget,
  rules: ProofOnly<List<Rule>>,
) -> State fails OutOfBudget {
  proved require @describes(rules, found) and parent < found.size
  proved require is_genuine(rules, found[0], successor)
    and is_ancestor(rules, found[parent], successor)
  proved require @is_well_formed(successor.size)
    and every state in found { state.size == successor.size }
  claim never panics
  claim budget.remains_of(old budget)
  claim terminates
  claim covers.calls.size * (successor.size + 1) <= budget.spent_since(old budget)
  claim before accelerate(_, _) { accelerate.calls.size < covers.calls.size }
  claim if fails { budget.is_used_up(successor.size) }
  claim if succeeds { is_at_least(result, successor) }
  claim if succeeds {
    is_genuine(rules, found[0], result) and is_ancestor(rules, found[parent], result)
  }

  var state = copy successor, ancestor: Size? = parent
  while ancestor is some(at) {
    decreases max(budget.left, 0)

    // Real firings can still match the state, and the next link is still one of its ancestors.
    invariant is_genuine(rules, found[0], state) and is_link(rules, found, ancestor, state)

    budget.spend(state.size)
    links = @links[at]
    if covers(state, links.floor) {
      budget.spend(state.size)
      if covers(state, found[at]) {
        spec slower = state
        accelerate(edit state, found[at])
        proof {
          pumping.acceleration_is_genuine(rules, found[0], found[at], slower, state)
        }
      }

      ancestor = links.parent
    } else {
      ancestor = links.shortcut
    }

    proof if ancestor is some(next) {
      pumping.ancestor_of_ancestor(rules, found[next], found[at], state)
    }
  }

  state
}

// Whether each floor has this many places, and each span counts only states that there are.
pub spec fn Ancestry.is_well_formed(self, width: Int) -> Bool {
  every at, links in @links {
    links.floor.size == width
      and links.span <= if links.shortcut is some(earlier) { at - earlier } else { at + 1 }
  }
}

// Whether each state's links lead to states that it was really reached from.
pub spec fn Ancestry.describes(self, rules: [Rule], found: [State]) -> Bool {
  @links.size == found.size and every at, links in @links {
    is_link(rules, found, links.parent, found[at])
      and is_link(rules, found, links.shortcut, found[at])
  }
}

spec fn is_link(rules: [Rule], found: [State], link: Size?, state: [u64]) -> Bool {
  if link is some(at) { at < found.size and is_ancestor(rules, found[at], state) } else { true }
}
