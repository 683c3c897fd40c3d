// What sequences of firings do, for the search's proofs. None of this is compiled.
//
// A step is a rule's position. Each place can be considered alone: a sequence can run exactly when
// every place starts with what the sequence needs there.

import ./states { Rule }

// A sequence of any length.
pub spec data Run { steps: List<Int> }

pub spec fn are_rules(rules: [Rule], steps: [Int]) -> Bool {
  every step in steps { 0 <= step < rules.size }
}

// What a sequence adds to a place.
pub spec fn effect(rules: [Rule], steps: [Int], place: Int) -> Int {
  last = steps.last() else return 0
  effect(rules, steps[..steps.size - 1], place)
    + if rules.get(last) is some(rule) { rule.change(place) } else { 0 }
}

// The fewest tokens that a place has to start with, so that a sequence never overdraws it.
pub spec fn need(rules: [Rule], steps: [Int], place: Int) -> Int {
  claim result >= 0 and result + effect(rules, steps, place) >= 0

  last = steps.last() else return 0
  earlier = steps[..steps.size - 1]
  taken = if rules.get(last) is some(rule) { rule.takes(place) } else { 0 }
  max(need(rules, earlier, place), taken - effect(rules, earlier, place))
}

pub spec fn can_run(rules: [Rule], start: [u64], steps: [Int]) -> Bool {
  are_rules(rules, steps) and every place, count in start { need(rules, steps, place) <= count }
}
