// Why a finished search misses no reachable marking. None of this is compiled.

import ./runs { Run, can_run, effect, need }
import ./states { Rule, State, is_at_least, omega }

// Whether `cover` has all that firing the rule from `state` would leave.
pub spec fn covers_successor(cover: [u64], rule: Rule, state: [u64]) -> Bool {
  cover.size == state.size and every place, count in state {
    cover[place] == omega or (count != omega and cover[place] >= count + rule.change(place))
  }
}

// Whether firing the rule from this state leads to nothing new.
pub spec fn is_handled(found: [State], rule: Rule, state: [u64]) -> Bool {
  not rule.can_fire(state) or any cover in found { covers_successor(cover, rule, state) }
}

pub spec fn is_expanded(rules: [Rule], found: [State], state: [u64]) -> Bool {
  every rule in rules { is_handled(found, rule, state) }
}

// Whether the search has finished with the state at this position.
pub spec fn is_settled(rules: [Rule], found: [State], at: Int) -> Bool {
  opaque

  require 0 <= at < found.size

  is_expanded(rules, found, found[at])
    or any later in at + 1..found.size { is_at_least(found[later], found[at]) }
}

// Whether a state has all that a sequence of firings leaves.
pub spec fn covers_end(state: [u64], rules: [Rule], start: [u64], steps: [Int]) -> Bool {
  state.size == start.size and every place, count in state {
    count == omega or count >= start[place] + effect(rules, steps, place)
  }
}

// Whether every reachable marking is covered by one of these states.
pub spec fn misses_nothing(rules: [Rule], start: [u64], found: [State]) -> Bool {
  opaque

  every run: Run {
    if can_run(rules, start, run.steps) {
      any state in found { covers_end(state, rules, start, run.steps) }
    }
  }
}

pub proof fn all_stay_settled(rules: [Rule], found: [State], more: [State]) {
  require found.is_prefix_of(more)
  claim every at in 0..found.size {
    if is_settled(rules, found, at) { is_settled(rules, more, at) }
  }
}

// A state that was skipped is as good as expanded, since a larger state can fire all that it can.
proof fn settled_is_expanded(rules: [Rule], found: [State], at: Int) {
  require 0 <= at < found.size, every each in 0..found.size { is_settled(rules, found, each) }
  decreases found.size - at
  claim is_expanded(rules, found, found[at])

  prove every later in at + 1..found.size {
    if is_at_least(found[later], found[at]) { is_expanded(rules, found, found[at]) }
  } by {
    settled_is_expanded(rules, found, later)
  }
}

proof fn covers_each_end(rules: [Rule], start: [u64], found: [State], steps: [Int]) {
  require found.size > 0, found[0] == start, can_run(rules, start, steps)
  require every state in found { is_expanded(rules, found, state) }
  decreases steps.size
  claim any state in found { covers_end(state, rules, start, steps) }

  if steps.last() is some(last) {
    earlier = steps[..steps.size - 1]
    prove every place in 0..start.size { need(rules, earlier, place) <= need(rules, steps, place) }
    covers_each_end(rules, start, found, earlier)
    if found.first_where(state => covers_end(state, rules, start, earlier)) is some(state) {
      rule = rules[last]
      prove every place, count in start {
        rule.takes(place) <= count + effect(rules, earlier, place)
      }

      prove rule.can_fire(state)
      prove is_handled(found, rule, state)
      if found.first_where(cover => covers_successor(cover, rule, state)) is some(cover) {
        prove covers_end(cover, rules, start, steps)
      }
    }
  } else {
    prove covers_end(found[0], rules, start, steps)
  }
}

pub proof fn settled_misses_nothing(rules: [Rule], start: [u64], found: [State]) {
  require found.size > 0, found[0] == start
  require every at in 0..found.size { is_settled(rules, found, at) }
  claim misses_nothing(rules, start, found)

  prove every at in 0..found.size { is_expanded(rules, found, found[at]) } by {
    settled_is_expanded(rules, found, at)
  }

  prove every run: Run {
    if can_run(rules, start, run.steps) {
      any state in found { covers_end(state, rules, start, run.steps) }
    }
  } by {
    covers_each_end(rules, start, found, run.steps)
  }
}
