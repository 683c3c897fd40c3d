// Why real firings can match every state that the search finds, with as many tokens as you like
// for each omega. None of this is compiled.

import ./runs { Run, are_rules, can_run, effect, need }
import ./states { Rule, is_at_least, omega }

// A number of tokens that may be beyond an Int.
pub spec data Amount { value: Int }

// Whether a sequence can run, and leaves at least a state's tokens, with `many` for each omega.
pub spec fn attains(rules: [Rule], start: [u64], steps: [Int], state: [u64], many: Int) -> Bool {
  state.size == start.size and can_run(rules, start, steps) and every place, count in state {
    if count == omega {
      start[place] + effect(rules, steps, place) >= many
    } else {
      start[place] + effect(rules, steps, place) >= count
    }
  }
}

pub spec fn is_attained(rules: [Rule], start: [u64], state: [u64], many: Int) -> Bool {
  any run: Run { attains(rules, start, run.steps, state, many) }
}

// Whether a state is attained however many tokens its omegas stand for.
pub spec fn is_genuine(rules: [Rule], start: [u64], state: [u64]) -> Bool {
  opaque

  every many: Amount { is_attained(rules, start, state, many.value) }
}

// Whether a sequence takes one state to another, in the places where the second is finite.
spec fn connects(rules: [Rule], steps: [Int], from: [u64], to: [u64]) -> Bool {
  are_rules(rules, steps) and from.size == to.size and every place, count in to {
    count == omega
      or (from[place] != omega
        and need(rules, steps, place) <= from[place]
        and count == from[place] + effect(rules, steps, place))
  }
}

pub spec fn is_ancestor(rules: [Rule], from: [u64], to: [u64]) -> Bool {
  opaque

  any run: Run { connects(rules, run.steps, from, to) }
}

// Whether a sequence can carry on from one state to at least the next, if the first one's omegas
// are plentiful enough.
spec fn carries_on(rules: [Rule], steps: [Int], state: [u64], next: [u64], many: Int) -> Bool {
  are_rules(rules, steps) and state.size == next.size and every place, count in state {
    if count == omega {
      next[place] == omega
    } else {
      need(rules, steps, place) <= count
        and if next[place] == omega {
          count + effect(rules, steps, place) >= many
        } else {
          count + effect(rules, steps, place) >= next[place]
        }
    }
  }
}

pub proof fn start_is_genuine(rules: [Rule], start: [u64]) {
  require not start.has(omega)
  claim is_genuine(rules, start, start)
}

// First fill the omegas with enough to spare for the sequence, and then run it.
proof fn carry_on(rules: [Rule], start: [u64], steps: [Int], state: [u64], next: [u64], many: Int) {
  require is_genuine(rules, start, state), many >= 0, carries_on(rules, steps, state, next, many)
  claim is_attained(rules, start, next, many)

  enough = many + runs.greatest_need(rules, steps, state.size)
  prove every first: Run {
    if attains(rules, start, first.steps, state, enough) { is_attained(rules, start, next, many) }
  } by {
    both = Run { steps: first.steps + steps }
    prove every place in 0..start.size {
      effect(rules, both.steps, place)
          == effect(rules, first.steps, place) + effect(rules, steps, place)
        and need(rules, both.steps, place) <= start[place]
    } by {
      runs.joined(rules, first.steps, steps, place)
    }

    prove attains(rules, start, both.steps, next, many)
  }
}

pub proof fn successor_is_genuine(
  rules: [Rule],
  start: [u64],
  step: Int,
  state: [u64],
  next: [u64],
) {
  require 0 <= step < rules.size, is_genuine(rules, start, state)
  require rules[step].can_fire(state), rules[step].leads_to(state, next)
  claim is_genuine(rules, start, next) and is_ancestor(rules, state, next)

  run = Run { steps: [step] }

  prove every many: Amount { is_attained(rules, start, next, many.value) } by {
    carry_on(rules, start, run.steps, state, next, max(many.value, 0))
  }
}

// The firings since the ancestor lose nothing in a finite place, so they can be repeated until each
// place that gains has as many tokens as are asked for.
pub proof fn acceleration_is_genuine(
  rules: [Rule],
  start: [u64],
  ancestor: [u64],
  state: [u64],
  next: [u64],
) {
  require is_genuine(rules, start, state), is_ancestor(rules, ancestor, state)
  require is_at_least(state, ancestor), next.size == state.size
  require every place, count in state {
    next[place] == if count > ancestor[place] { omega } else { count }
  }

  claim is_genuine(rules, start, next)

  prove every cycle: Run {
    if connects(rules, cycle.steps, ancestor, state) { is_genuine(rules, start, next) }
  } by {
    prove every many: Amount { is_attained(rules, start, next, many.value) } by {
      times = max(many.value, 0)
      pumped = runs.repeated(cycle.steps, times)
      runs.repeated_are_rules(rules, cycle.steps, times)
      prove every place in 0..state.size {
        if state[place] != omega {
          need(rules, pumped, place) <= state[place]
            and effect(rules, pumped, place) >= if next[place] == omega { times } else { 0 }
        }
      } by {
        runs.repeated_gains(rules, cycle.steps, times, place)
      }

      carry_on(rules, start, pumped, state, next, times)
    }
  }
}

pub proof fn ancestor_of_ancestor(rules: [Rule], far: [u64], near: [u64], state: [u64]) {
  require is_ancestor(rules, far, near), is_ancestor(rules, near, state)
  claim is_ancestor(rules, far, state)

  prove every first: Run {
    if connects(rules, first.steps, far, near) { is_ancestor(rules, far, state) }
  } by {
    prove every second: Run {
      if connects(rules, second.steps, near, state) { is_ancestor(rules, far, state) }
    } by {
      both = Run { steps: first.steps + second.steps }
      prove every place in 0..state.size {
        if state[place] != omega {
          need(rules, both.steps, place) <= far[place]
            and state[place] == far[place] + effect(rules, both.steps, place)
        }
      } by {
        runs.joined(rules, first.steps, second.steps, place)
      }
    }
  }
}

// Whether some sequence of firings leaves more tokens in a place than an Int holds.
pub spec fn overflows(rules: [Rule], start: [u64], place: Int) -> Bool {
  opaque

  0 <= place < start.size and any run: Run {
    can_run(rules, start, run.steps)
      and start[place] + effect(rules, run.steps, place) > Int.max_value()
  }
}
