// Laws about several calls. This file is only here for its proofs, and users can't import it.

import ./petri { FireError, Marking, Net, Overflow, Quantity }

// The package's claims describe sequences of firings by `can_run` and `tokens_after`. This shows
// that those two describe what real calls of `fire` do.
pub fn fire_all(net: Net<Text, Text>, edit marking: Marking<Text>, run: [Text])
    fails FireError<Text> {
  claim if succeeds { net.can_run(old marking, run) }
  claim if succeeds {
    every place: Text {
      marking.tokens(place) == net.tokens_after(old marking, run, place)
    }
  }

  claim if net.can_run(old marking, run) { succeeds or fails :overflow(_) }

  for done, transition in run {
    invariant net.can_run(old marking, run[..done])
    invariant every place: Text {
      marking.tokens(place) == net.tokens_after(old marking, run[..done], place)
    }

    net.fire(edit marking, transition)
  }
}

// A transition that's listed as enabled is never refused as full, or for anything but an overflow.
pub fn fire_listed(net: Net<Text, Text>, edit marking: Marking<Text>, pick: Int)
    fails FireError<Text> {
  claim succeeds or fails :overflow(_)

  if net.enabled(marking).get(pick) is some(transition) { net.fire(edit marking, transition) }
}

// A place that starts within its capacity stays within it, whatever a user then tries to fire.
pub fn stays_within_capacity(
  net: Net<Text, Text>,
  edit marking: Marking<Text>,
  attempts: [Text],
  place: Text,
) {
  claim if net.capacity(place) returns some(capacity) and (old marking).tokens(place) <= capacity {
    marking.tokens(place) <= capacity
  }

  for transition in attempts {
    net.fire(edit marking, transition) catch _ {}
  }
}

// A quantity that the net conserves keeps its value through any attempts to fire, refused or not.
pub fn try_all(
  net: Net<Text, Text>,
  edit marking: Marking<Text>,
  attempts: [Text],
  quantity: Quantity<Text>,
) {
  claim if net.conserves(quantity) returns true {
    quantity.value_in(marking) == quantity.value_in(old marking)
  }

  // So does any other that balances, even if `conserves` would refuse it for an unknown place.
  claim if net.balances(quantity) { quantity.value_in(marking) == quantity.value_in(old marking) }

  for transition in attempts {
    spec earlier = marking
    net.fire(edit marking, transition) catch _ { continue }
    prove if net.balances(quantity) {
      quantity.value_in(marking) == quantity.value_in(earlier)
    } by {
      petri.firing_keeps_value(net, quantity, transition, earlier, marking)
    }
  }
}

// A total that was discovered never changes, whatever a user then tries to fire.
pub fn discover_and_try_all(
  net: Net<Text, Text>,
  edit marking: Marking<Text>,
  attempts: [Text],
  pick: Int,
) -> Quantity<Text>? fails Overflow<Text> {
  claim if succeeds and result is some(quantity) {
    quantity.value_in(marking) == quantity.value_in(old marking)
  }

  quantities = net.conserved_quantities()
  quantity = try quantities.get(pick)
  try_all(net, edit marking, attempts, quantity)
  quantity
}

// A total that was discovered is never refused, and is called conserved.
pub fn accepts_discovered(net: Net<Text, Text>) -> Bool fails Overflow<Text> {
  claim if succeeds { result }

  net.conserved_quantities().all(quantity => net.conserves(quantity) catch _ { false })
}

// Real firings never fill a place beyond the bound that was reported for it, and never reach a
// marking that the analysis ruled out.
pub fn is_never_surprised(
  net: Net<Text, Text>,
  start: Marking<Text>,
  budget: Int,
  run: [Text],
  place: Text,
  target: Marking<Text>,
) -> Bool {
  claim if succeeds { result }

  analysis = net.analyze(start, budget)
  var marking = copy start
  fire_all(net, edit marking, run)
  spec witness = petri.Run<Text> { steps: run }
  prove net.can_run(start, witness.steps) and net.can_hold(start, place, marking.tokens(place))
  if analysis.bound(place) is :at_most(most) and marking.tokens(place) > most { return false }
  analysis.can_cover(target) or not marking.covers(target)
}

// Nor do they fill a place beyond its ceiling.
pub fn stays_under_ceiling(
  net: Net<Text, Text>,
  start: Marking<Text>,
  budget: Int,
  run: [Text],
  place: Text,
) -> Bool {
  claim if succeeds { result }

  ceiling = net.ceilings(start, budget).ceiling(place) else return true
  var marking = copy start
  fire_all(net, edit marking, run)
  marking.tokens(place) <= ceiling.count
}

// The growth check and the analysis never disagree about a place.
pub fn growth_agrees(net: Net<Text, Text>, start: Marking<Text>, budget: Int, place: Text) -> Bool {
  claim if succeeds { result }

  net.growing_places(start, budget).has(place)
    == net.analyze(start, budget).unbounded_places().has(place)
}

// A pool is never refused, and is called conserved.
pub fn accepts_pools(net: Net<Text, Text>, budget: Int) -> Bool {
  claim if succeeds { result }

  net.pools(budget).all(pool => net.conserves(pool) catch _ { false })
}
