// What sequences of firings do, for the search's proofs. None of this is compiled.
//
// A step is a rule's position. Each place can be considered alone: a sequence can run exactly when
// every place starts with what the sequence needs there.

import ./states { Rule }

// A sequence of any length.
pub spec data Run { steps: List<Int> }

pub spec fn are_rules(rules: [Rule], steps: [Int]) -> Bool {
  every step in steps { 0 <= step < rules.size }
}

// What a sequence adds to a place.
pub spec fn effect(rules: [Rule], steps: [Int], place: Int) -> Int {
  last = steps.last() else return 0
  effect(rules, steps[..steps.size - 1], place)
    + if rules.get(last) is some(rule) { rule.change(place) } else { 0 }
}

// The fewest tokens that a place has to start with, so that a sequence never overdraws it.
pub spec fn need(rules: [Rule], steps: [Int], place: Int) -> Int {
  claim result >= 0 and result + effect(rules, steps, place) >= 0

  last = steps.last() else return 0
  earlier = steps[..steps.size - 1]
  taken = if rules.get(last) is some(rule) { rule.takes(place) } else { 0 }
  max(need(rules, earlier, place), taken - effect(rules, earlier, place))
}

pub spec fn can_run(rules: [Rule], start: [u64], steps: [Int]) -> Bool {
  are_rules(rules, steps) and every place, count in start { need(rules, steps, place) <= count }
}

// Whether some sequence of firings leaves at least this many tokens in a place.
pub spec fn can_hold(rules: [Rule], start: [u64], place: Int, count: Int) -> Bool {
  0 <= place < start.size and any run: Run {
    can_run(rules, start, run.steps) and start[place] + effect(rules, run.steps, place) >= count
  }
}

// A sequence, so many times in a row.
pub spec fn repeated(steps: [Int], times: Int) -> [Int] {
  if times <= 0 { [] } else { repeated(steps, times - 1) + steps }
}

// Enough tokens for a sequence, in any of the first `size` places.
pub spec fn greatest_need(rules: [Rule], steps: [Int], size: Int) -> Int {
  claim result >= 0
  claim every place in 0..size { need(rules, steps, place) <= result }

  if size <= 0 {
    0
  } else {
    max(greatest_need(rules, steps, size - 1), need(rules, steps, size - 1))
  }
}

pub proof fn joined(rules: [Rule], first: [Int], second: [Int], place: Int) {
  decreases second.size
  claim effect(rules, first + second, place)
    == effect(rules, first, place) + effect(rules, second, place)
  claim need(rules, first + second, place)
    == max(need(rules, first, place), need(rules, second, place) - effect(rules, first, place))

  if second.size > 0 { joined(rules, first, second[..second.size - 1], place) }
}

pub proof fn repeated_are_rules(rules: [Rule], steps: [Int], times: Int) {
  require are_rules(rules, steps)
  claim are_rules(rules, repeated(steps, times))

  if times > 0 { repeated_are_rules(rules, steps, times - 1) }
}

// Where a sequence loses nothing, repeating it needs nothing more. Where it gains, that adds up.
pub proof fn repeated_gains(rules: [Rule], steps: [Int], times: Int, place: Int) {
  require times >= 0, effect(rules, steps, place) >= 0
  decreases times
  claim need(rules, repeated(steps, times), place) <= need(rules, steps, place)
  claim effect(rules, repeated(steps, times), place)
    >= if effect(rules, steps, place) > 0 { times } else { 0 }

  if times > 0 {
    repeated_gains(rules, steps, times - 1, place)
    joined(rules, repeated(steps, times - 1), steps, place)
  }
}
