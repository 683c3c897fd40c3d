// Turns capacities into places for their free slots, so that a search only has to know about arcs.
//
// A search can't just skip the firings that are refused as full. It assumes that more tokens can do
// all that fewer can, and would take a queue's first job for growth that goes on forever. With
// slots that's true again, since a state that has more jobs has fewer slots.

import ./marking { Count }
import ./numbered_net { NumberedNet }
import ./states { Rule }

// A net that can fire just what another can within its capacities. The first `width` places are the
// other net's. Then come the slots of each capacity, and last a place that's always empty. If there
// are no capacities, it's the same net.
pub type SlottedNet {
  pub readonly net: NumberedNet,
  pub readonly width: Size,
  pub readonly capacities: Map<Int, Count>,
}

pub fn SlottedNet.new(take net: NumberedNet, take capacities: Map<Int, Count>) -> SlottedNet {
  require capacities.all((place, _) => net.is_place(place))

  width = net.start.size
  if capacities.is_empty() { return SlottedNet { net, width, capacities } }
  rules = net.rules.map(rule => with_slots(rule, net.start, capacities))
  var start = copy net.start
  for place, capacity in capacities { start.push(u64(max(capacity - Int(net.start[place]), 0))) }
  start.push(0)
  SlottedNet { net: NumberedNet { rules, start }, width, capacities }
}

// Returns whether a capacity limits this place, as it does its own slots.
pub fn SlottedNet.is_limited(self, place: Int) -> Bool { place >= @width or @capacities.has(place) }

// Returns a rule that also frees a slot for each token that a place loses, and fills one for each
// that it gains.
fn with_slots(rule: Rule, start: [u64], capacities: Map<Int, Count>) -> Rule {
  var slotted = copy rule
  for place, weight in rule.inputs.counts {
    at = capacities.position(place) else continue
    fall = weight - rule.outputs.tokens(place)
    if fall > 0 { slotted.outputs.set(start.size + at, fall) }
  }

  for place, weight in rule.outputs.counts {
    at = capacities.position(place) else continue
    (rise, capacity) = (weight - rule.inputs.tokens(place), capacities.value_at(at))
    if rise <= 0 { continue }
    if rise > capacity {
      // This can never fire. Saying so with slots could take a weight that's beyond an Int.
      slotted.inputs.set(start.size + capacities.size, 1)
    } else {
      // The slots that tokens above the capacity leave behind have to stay free.
      excess = max(Int(start[place]) - capacity, 0)
      slotted.inputs.set(start.size + at, rise + excess)
      slotted.outputs.set(start.size + at, excess)
    }
  }

  slotted
}
