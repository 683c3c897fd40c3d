// A call that answers on some budget gives the same answer on every larger one.

import petri { Count, Marking, Net }
import random

const place_count = 8

type Call = analysis | pools | ceilings | growth

// Returns what a call says, or none if it runs out of budget.
fn answer(call: Call, net: Net<Int, Int>, start: Marking<Int>, budget: Int) -> Text? {
  match call {
    :analysis => {
      analysis = net.analyze(start, budget) catch :out_of_budget(_) { return none }
      "{net.places().map(place => analysis.bound(place))}"
    }
    :pools => {
      pools = net.pools(budget) catch :out_of_budget(_) { return none }
      "{pools.map(pool => pool.weights)}"
    }
    :ceilings => {
      ceilings = net.ceilings(start, budget) catch :out_of_budget(_) { return none }
      "{net.places().map(place => ceilings.ceiling(place)?.count else -1)}"
    }
    :growth => {
      growing = net.growing_places(start, budget) catch :out_of_budget(_) { return none }
      "{growing}"
    }
  }
}

// Most of these nets have too many states to search, so the growth check needs each of its ways.
fn draw(edit rng: random.Rng) -> (Net<Int, Int>, Marking<Int>) {
  var net = Net<Int, Int>.new(), start = Marking<Int>.new()
  for place in 0..place_count {
    net.add_place(place)
    start.set(place, 100 * min(rng.below(4), 1))
  }

  for at in 0..4 + rng.below(4) {
    weights = [1 + rng.below(2), rng.below(2), 1 + rng.below(2), rng.below(2)]
    arcs = weights.map(weight => (Int(rng.below(place_count)), Count(weight)))
    net.add_transition(at, arcs[..2], arcs[2..])
  }

  if rng.below(4) == 0 { net.set_capacity(rng.below(place_count), rng.below(5)) }
  (net, start)
}

// Raises the budget in small steps, to four times the first that's enough. Returns whether any was.
fn check_rising(call: Call, seed: u64) -> Bool {
  var rng = random.new(seed)
  (net, start) = draw(edit rng)
  var first: Text? = none, budget = 1, last = 300_000
  while budget <= last {
    found = answer(call, net, start, budget)
    if first is not none {
      expect found == first
    } else if found is not none {
      (first, last) = (found, 4 * budget)
    }

    budget += 1 + budget / 12
  }

  first is not none
}

test "more budget never loses or changes an answer" (call: Call, seed: u64) {
  _ = check_rising(call, seed)
}

test "that holds of many growth checks, most of which are answered" {
  set_time_limit(120s)
  expect List.filled_by(500, seed => check_rising(:growth, u64(seed))).count(was => was) >= 400
}
