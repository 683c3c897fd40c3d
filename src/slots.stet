// Turns capacities into places for their free slots, so that a search only has to know about arcs.
//
// A search can't just skip the firings that are refused as full. It assumes that more tokens can do
// all that fewer can, and would take a queue's first job for growth that goes on forever. With
// slots that's true again, since a state that has more jobs has fewer slots.

import ./marking { Count }
import ./numbered_net { NumberedNet }
import ./states { Rule }

// A net that can fire just what another can within its capacities. The first `width` places are the
// other net's. Then come the slots of each capacity, and last a place that's always empty. If there
// are no capacities, it's the same net.
pub type SlottedNet {
  pub readonly net: NumberedNet,
  pub readonly width: Size,
  pub readonly capacities: Map<Int, Count>,
}
  claim @net.start.size == @width + if @capacities.size == 0 { 0 } else { @capacities.size + 1 }
  claim every place, _ in @capacities { 0 <= place < @width }
  claim starts_with_slots(@net.start, @width, @capacities)
  claim every rule in @net.rules { has_slots(rule, @net.start[..@width], @capacities) }

pub fn SlottedNet.new(take net: NumberedNet, take capacities: Map<Int, Count>) -> SlottedNet {
  require capacities.all((place, _) => net.is_place(place))
  claim never panics
  claim result.width == (old net).start.size and identical(result.capacities, old capacities)
  claim every place, count in (old net).start { result.net.start[place] == count }
  claim result.net.rules.size == (old net).rules.size
  claim every step, rule in result.net.rules {
    has_arcs_of(rule, (old net).rules[step], result.width)
  }

  width = net.start.size
  if capacities.is_empty() { return SlottedNet { net, width, capacities } }
  rules = net.rules.map(rule => with_slots(rule, net.start, capacities))
  var start = copy net.start
  for place, capacity in capacities { start.push(u64(max(capacity - Int(net.start[place]), 0))) }
  start.push(0)
  SlottedNet { net: NumberedNet { rules, start }, width, capacities }
}

// Returns whether this place has a capacity, or is one of those that were added for the capacities.
pub fn SlottedNet.is_capped(self, place: Int) -> Bool { place >= @width or @capacities.has(place) }

// Returns a rule that also frees a slot for each token that a place loses, and fills one for each
// that it gains.
fn with_slots(rule: Rule, start: [u64], capacities: Map<Int, Count>) -> Rule {
  proved require rule.is_for_width(start.size) and every count in start { count <= Int.max_value() }
  proved require every place, _ in capacities { 0 <= place < start.size }
  claim never panics
  claim result.is_for_width(start.size + capacities.size + 1)
  claim has_arcs_of(result, rule, start.size) and has_slots(result, start, capacities)

  empty = start.size + capacities.size
  var slotted = copy rule
  for place, weight in rule.inputs.counts {
    invariant identical(slotted.inputs, rule.inputs) and slotted.is_for_width(empty)
    invariant has_arcs_of(slotted, rule, start.size)
    invariant every each in 0..capacities.size {
      slotted.gives(start.size + each)
        == if _rest.has(capacities.key_at(each)) {
          0
        } else {
          max(-rule.change(capacities.key_at(each)), 0)
        }
    }

    at = capacities.position(place) else continue
    fall = weight - rule.outputs.tokens(place)
    if fall > 0 { slotted.outputs.set(start.size + at, fall) }
  }

  for place, weight in rule.outputs.counts {
    invariant slotted.is_for_width(empty + 1) and slotted.gives(empty) == 0
    invariant has_arcs_of(slotted, rule, start.size)
    invariant (slotted.takes(empty) > 0) == any each in 0..capacities.size {
      not _rest.has(capacities.key_at(each))
        and rule.change(capacities.key_at(each)) > capacities.value_at(each)
    }

    invariant every each in 0..capacities.size {
      if _rest.has(capacities.key_at(each)) and rule.change(capacities.key_at(each)) > 0 {
        slotted.takes(start.size + each) == 0 and slotted.gives(start.size + each) == 0
      } else {
        slotted.takes(start.size + each) == slots_taken(rule, start, capacities, each)
          and slotted.gives(start.size + each) == slots_given(rule, start, capacities, each)
      }
    }

    at = capacities.position(place) else continue
    (rise, capacity) = (weight - rule.inputs.tokens(place), capacities.value_at(at))
    if rise <= 0 { continue }
    if rise > capacity {
      // This can never fire. Saying so with slots could take a weight that's beyond an Int.
      slotted.inputs.set(empty, 1)
    } else {
      // The slots that tokens above the capacity leave behind have to stay free.
      excess = max(Int(start[place]) - capacity, 0)
      slotted.inputs.set(start.size + at, rise + excess)
      slotted.outputs.set(start.size + at, excess)
    }
  }

  slotted
}

// Whether two rules have the same arcs at the first `width` places.
pub spec fn has_arcs_of(rule: Rule, other: Rule, width: Int) -> Bool {
  every place in 0..width {
    rule.takes(place) == other.takes(place) and rule.gives(place) == other.gives(place)
  }
}

// Whether each capacity starts with the slots that its place's tokens leave free.
pub spec fn starts_with_slots(start: [u64], width: Int, capacities: Map<Int, Count>) -> Bool {
  (start.get(width + capacities.size) else 0) == 0 and every at in 0..capacities.size {
    (start.get(width + at) else 0)
      == max(capacities.value_at(at) - (start.get(capacities.key_at(at)) else 0), 0)
  }
}

// Whether a rule has the right arcs at the slots, and at the place that's always empty.
pub spec fn has_slots(rule: Rule, start: [u64], capacities: Map<Int, Count>) -> Bool {
  empty = start.size + capacities.size
  rule.gives(empty) == 0
    and (rule.takes(empty) > 0) == (any at in 0..capacities.size {
      rule.change(capacities.key_at(at)) > capacities.value_at(at)
    })
    and every at in 0..capacities.size {
      rule.takes(start.size + at) == slots_taken(rule, start, capacities, at)
        and rule.gives(start.size + at) == slots_given(rule, start, capacities, at)
    }
}

pub spec fn slots_taken(rule: Rule, start: [u64], capacities: Map<Int, Count>, at: Int) -> Int {
  require 0 <= at < capacities.size

  (place, capacity) = (capacities.key_at(at), capacities.value_at(at))
  rise = rule.change(place)
  if 0 < rise <= capacity { rise + max((start.get(place) else 0) - capacity, 0) } else { 0 }
}

pub spec fn slots_given(rule: Rule, start: [u64], capacities: Map<Int, Count>, at: Int) -> Int {
  require 0 <= at < capacities.size

  rise = rule.change(capacities.key_at(at))
  if rise <= capacities.value_at(at) { slots_taken(rule, start, capacities, at) - rise } else { 0 }
}
