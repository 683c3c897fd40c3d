// Why a net with slots can fire just what its capacities allow. None of this is compiled.

import ./marking { is_overfilled }
import ./pumping { Amount, overflows }
import ./runs { Run, are_rules, can_hold, can_run, effect }
import ./slots { SlottedNet }
import ./states { Rule }
import ./verdict

// The tokens in a place after a sequence of firings.
pub spec fn tokens_after(slotted: SlottedNet, steps: [Int], place: Int) -> Int {
  (slotted.net.start.get(place) else 0) + effect(slotted.net.rules, steps, place)
}

// Whether a place has the tokens and the room for a rule to fire after a sequence.
pub spec fn allows(slotted: SlottedNet, steps: [Int], rule: Rule, place: Int) -> Bool {
  count = tokens_after(slotted, steps, place)
  count >= rule.takes(place)
    and not is_overfilled(count, rule.change(place), slotted.capacities.get(place))
}

// A place's tokens and its slots always add up to its capacity, or to its start if that's more.
proof fn slots_make_up_rest(slotted: SlottedNet, steps: [Int]) {
  require can_run(slotted.net.rules, slotted.net.start, steps)
  decreases steps.size
  claim slotted.capacities.size == 0
    or tokens_after(slotted, steps, slotted.width + slotted.capacities.size) == 0
  claim every at in 0..slotted.capacities.size {
    tokens_after(slotted, steps, slotted.capacities.key_at(at))
        + tokens_after(slotted, steps, slotted.width + at)
      == max(slotted.capacities.value_at(at), slotted.net.start[slotted.capacities.key_at(at)])
  }

  if steps.size > 0 { slots_make_up_rest(slotted, steps[..steps.size - 1]) }
}

// A rule has its slots exactly when it has room.
pub proof fn slots_are_room(slotted: SlottedNet, steps: [Int]) {
  require steps.size > 0, are_rules(slotted.net.rules, steps)
  claim can_run(slotted.net.rules, slotted.net.start, steps)
    == (can_run(slotted.net.rules, slotted.net.start, steps[..steps.size - 1])
      and every place in 0..slotted.width {
        allows(slotted, steps[..steps.size - 1], slotted.net.rules[steps[steps.size - 1]], place)
      })

  earlier = steps[..steps.size - 1]
  if can_run(slotted.net.rules, slotted.net.start, earlier) { slots_make_up_rest(slotted, earlier) }
}

// A place that's capped never has more tokens than an Int holds.
pub proof fn capped_is_bounded(slotted: SlottedNet, place: Int) {
  require slotted.is_capped(place)
  claim not overflows(slotted.net.rules, slotted.net.start, place)
  claim not verdict.is_unbounded(slotted.net.rules, slotted.net.start, place)

  (rules, start) = (slotted.net.rules, slotted.net.start)
  prove every run: Run {
    if place < start.size and can_run(rules, start, run.steps) {
      tokens_after(slotted, run.steps, place) <= Int.max_value()
    }
  } by {
    slots_make_up_rest(slotted, run.steps)
  }

  prove not can_hold(rules, start, place, Amount { value: Int.max_value() + 1 }.value)
}
