// Why real firings can match every state that the search finds, with as many tokens as you like
// for each omega. None of this is compiled.

import ./runs { Run, are_rules, can_run, effect, need }
import ./states { Rule, is_at_least, omega }

// A number of tokens that may be beyond an Int.
pub spec data Amount { value: Int }

// Whether a sequence can run, and leaves at least a state's tokens, with `many` for each omega.
pub spec fn attains(rules: [Rule], start: [u64], steps: [Int], state: [u64], many: Int) -> Bool {
  state.size == start.size and can_run(rules, start, steps) and every place, count in state {
    if count == omega {
      start[place] + effect(rules, steps, place) >= many
    } else {
      start[place] + effect(rules, steps, place) >= count
    }
  }
}

pub spec fn is_attained(rules: [Rule], start: [u64], state: [u64], many: Int) -> Bool {
  any run: Run { attains(rules, start, run.steps, state, many) }
}

// Whether a state is attained however many tokens its omegas stand for.
pub spec fn is_genuine(rules: [Rule], start: [u64], state: [u64]) -> Bool {
  opaque

  every many: Amount { is_attained(rules, start, state, many.value) }
}

// Whether a sequence takes one state to another, in the places where the second is finite.
spec fn connects(rules: [Rule], steps: [Int], from: [u64], to: [u64]) -> Bool {
  are_rules(rules, steps) and from.size == to.size and every place, count in to {
    count == omega
      or (from[place] != omega
        and need(rules, steps, place) <= from[place]
        and count == from[place] + effect(rules, steps, place))
  }
}

pub spec fn is_ancestor(rules: [Rule], from: [u64], to: [u64]) -> Bool {
  opaque

  any run: Run { connects(rules, run.steps, from, to) }
}

// Whether a sequence can carry on from one state to at least the next, if the first one's omegas
// are plentiful enough.
spec fn carries_on(rules: [Rule], steps: [Int], state: [u64], next: [u64], many: Int) -> Bool {
  are_rules(rules, steps) and state.size == next.size and every place, count in state {
    if count == omega {
      next[place] == omega
    } else {
      need(rules, steps, place) <= count
        and if next[place] == omega {
          count + effect(rules, steps, place) >= many
        } else {
          count + effect(rules, steps, place) >= next[place]
        }
    }
  }
}

pub proof fn genuine_is_attained(rules: [Rule], start: [u64], state: [u64], many: Int) {
  require is_genuine(rules, start, state)
  claim is_attained(rules, start, state, many)

  unfold is_genuine(rules, start, state)
  prove is_attained(rules, start, state, Amount { value: many }.value)
}

pub proof fn start_is_genuine(rules: [Rule], start: [u64]) {
  require not start.has(omega)
  claim is_genuine(rules, start, start)

  prove every many: Amount { is_attained(rules, start, start, many.value) } by {
    prove attains(rules, start, Run { steps: [] }.steps, start, many.value)
  }

  unfold is_genuine(rules, start, start)
}

// First fill the omegas with enough to spare for the sequence, and then run it.
proof fn carry_on(rules: [Rule], start: [u64], steps: [Int], state: [u64], next: [u64], many: Int) {
  require is_genuine(rules, start, state), many >= 0, carries_on(rules, steps, state, next, many)
  claim is_attained(rules, start, next, many)

  enough = many + runs.greatest_need(rules, steps, state.size)
  genuine_is_attained(rules, start, state, enough)
  prove every first: Run {
    if attains(rules, start, first.steps, state, enough) { is_attained(rules, start, next, many) }
  } by {
    both = Run { steps: first.steps + steps }
    prove every place in 0..start.size {
      effect(rules, both.steps, place)
          == effect(rules, first.steps, place) + effect(rules, steps, place)
        and need(rules, both.steps, place) <= start[place]
    } by {
      runs.joined(rules, first.steps, steps, place)
    }

    prove attains(rules, start, both.steps, next, many)
  }
}

proof fn fewer_is_attained(rules: [Rule], start: [u64], state: [u64], many: Int, fewer: Int) {
  require is_attained(rules, start, state, many), fewer <= many
  claim is_attained(rules, start, state, fewer)

  prove every run: Run {
    if attains(rules, start, run.steps, state, many) {
      attains(rules, start, run.steps, state, fewer)
    }
  }
}

pub proof fn successor_is_genuine(
  rules: [Rule],
  start: [u64],
  step: Int,
  state: [u64],
  next: [u64],
) {
  require 0 <= step < rules.size, is_genuine(rules, start, state)
  require rules[step].can_fire(state), rules[step].leads_to(state, next)
  claim is_genuine(rules, start, next) and is_ancestor(rules, state, next)

  run = Run { steps: [step] }
  prove every place in 0..state.size {
    effect(rules, run.steps, place) == rules[step].change(place)
      and need(rules, run.steps, place) == rules[step].takes(place)
  }

  prove connects(rules, run.steps, state, next)
  unfold is_ancestor(rules, state, next)
  prove every many: Amount { is_attained(rules, start, next, many.value) } by {
    carry_on(rules, start, run.steps, state, next, max(many.value, 0))
    fewer_is_attained(rules, start, next, max(many.value, 0), many.value)
  }

  unfold is_genuine(rules, start, next)
}

// The firings since the ancestor lose nothing in a finite place, so they can be repeated until each
// place that gains has as many tokens as are asked for.
pub proof fn acceleration_is_genuine(
  rules: [Rule],
  start: [u64],
  ancestor: [u64],
  state: [u64],
  next: [u64],
) {
  require is_genuine(rules, start, state), is_ancestor(rules, ancestor, state)
  require is_at_least(state, ancestor), next.size == state.size
  require every place, count in state {
    next[place] == if count > ancestor[place] { omega } else { count }
  }

  claim is_genuine(rules, start, next)

  unfold is_ancestor(rules, ancestor, state)
  prove every cycle: Run {
    if connects(rules, cycle.steps, ancestor, state) { is_genuine(rules, start, next) }
  } by {
    prove every many: Amount { is_attained(rules, start, next, many.value) } by {
      times = max(many.value, 0)
      pumped = runs.repeated(cycle.steps, times)
      runs.repeated_are_rules(rules, cycle.steps, times)
      prove every place in 0..state.size {
        if state[place] != omega {
          need(rules, pumped, place) <= state[place]
            and effect(rules, pumped, place) >= if next[place] == omega { times } else { 0 }
        }
      } by {
        runs.repeated_gains(rules, cycle.steps, times, place)
      }

      carry_on(rules, start, pumped, state, next, times)
      fewer_is_attained(rules, start, next, times, many.value)
    }

    unfold is_genuine(rules, start, next)
  }
}

// A state's ancestors are still its ancestors when it gets more omegas.
pub proof fn stays_ancestor(rules: [Rule], ancestor: [u64], state: [u64], next: [u64]) {
  require is_ancestor(rules, ancestor, state), next.size == state.size
  require every place, count in next { count == omega or count == state[place] }
  claim is_ancestor(rules, ancestor, next)

  unfold is_ancestor(rules, ancestor, state)
  unfold is_ancestor(rules, ancestor, next)
  prove every run: Run {
    if connects(rules, run.steps, ancestor, state) { connects(rules, run.steps, ancestor, next) }
  }
}

pub proof fn ancestor_of_ancestor(rules: [Rule], far: [u64], near: [u64], state: [u64]) {
  require is_ancestor(rules, far, near), is_ancestor(rules, near, state)
  claim is_ancestor(rules, far, state)

  unfold is_ancestor(rules, far, near)
  unfold is_ancestor(rules, near, state)
  prove every first: Run {
    if connects(rules, first.steps, far, near) { is_ancestor(rules, far, state) }
  } by {
    prove every second: Run {
      if connects(rules, second.steps, near, state) { is_ancestor(rules, far, state) }
    } by {
      both = Run { steps: first.steps + second.steps }
      prove every place in 0..state.size {
        if state[place] != omega {
          need(rules, both.steps, place) <= far[place]
            and state[place] == far[place] + effect(rules, both.steps, place)
        }
      } by {
        runs.joined(rules, first.steps, second.steps, place)
      }

      prove connects(rules, both.steps, far, state)
      unfold is_ancestor(rules, far, state)
    }
  }
}

// Whether some sequence of firings leaves more tokens in a place than an Int holds.
pub spec fn overflows(rules: [Rule], start: [u64], place: Int) -> Bool {
  opaque

  0 <= place < start.size and any run: Run {
    can_run(rules, start, run.steps)
      and start[place] + effect(rules, run.steps, place) > Int.max_value()
  }
}

pub proof fn genuine_overflow(rules: [Rule], start: [u64], state: [u64], place: Int) {
  require is_genuine(rules, start, state)
  require 0 <= place < state.size, Int.max_value() < state[place] < omega
  claim overflows(rules, start, place)

  genuine_is_attained(rules, start, state, 0)
  unfold overflows(rules, start, place)
}
