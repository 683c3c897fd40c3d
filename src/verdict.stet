// What a growth check knows of each place so far.

import ./closure
import ./pumping { Amount, is_genuine }
import ./runs { can_hold }
import ./states { Rule, State, fits, omega }

pub type Verdict = unsettled | bounded | grows

// Settles each place that has omega in one of these states. Returns whether that settled the last
// place that was unsettled.
pub fn note_growth(edit verdicts: List<Verdict>, found: [State]) -> Bool {
  proved require every state in found { state.size >= verdicts.size }
  claim never panics
  claim verdicts.size == old verdicts.size
  claim every place, verdict in verdicts {
    if has_omega(found, place) { verdict == :grows } else { verdict == (old verdicts)[place] }
  }

  claim result == ((old verdicts).has(:unsettled) and not verdicts.has(:unsettled))

  var has_settled_any = false
  for place, edit verdict in verdicts {
    if not found.any(state => state[place] == omega) { continue }
    if verdict == :unsettled { has_settled_any = true }
    verdict = :grows
  }

  has_settled_any and not verdicts.has(:unsettled)
}

pub spec fn has_omega(found: [State], place: Int) -> Bool {
  any state in found { state.get(place) == omega }
}

// Whether each place that has omega in one of these states is known to grow.
pub spec fn are_noted(verdicts: [Verdict], found: [State]) -> Bool {
  every place, verdict in verdicts {
    if has_omega(found, place) { verdict == :grows }
  }
}

// Whether a place can get any number of tokens.
pub spec fn is_unbounded(rules: [Rule], start: [u64], place: Int) -> Bool {
  opaque

  every many: Amount { can_hold(rules, start, place, many.value) }
}

// Whether each place that's settled has the right verdict.
pub spec fn are_right(rules: [Rule], start: [u64], verdicts: [Verdict]) -> Bool {
  verdicts.size == start.size and every place, verdict in verdicts {
    verdict == :unsettled or (verdict == :grows) == is_unbounded(rules, start, place)
  }
}

pub proof fn omega_is_unbounded(rules: [Rule], start: [u64], found: [State], place: Int) {
  about is_unbounded(rules, start, place), has_omega(found, place)

  require 0 <= place < start.size, every state in found { is_genuine(rules, start, state) }

  claim if has_omega(found, place) { is_unbounded(rules, start, place) }
}

// After a whole search, a place with no omega can't even pass an Int.
pub proof fn others_are_bounded(rules: [Rule], start: [u64], found: [State]) {
  require closure.misses_nothing(rules, start, found), every state in found { fits(state) }
  claim every place in 0..start.size {
    if not has_omega(found, place) { not is_unbounded(rules, start, place) }
  } by {
    prove not can_hold(rules, start, place, Amount { value: Int.max_value() + 1 }.value)
  }
}
