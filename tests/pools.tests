import random
import ./helpers/budgets { billion }
import ./helpers/matrices
import ./helpers/cones
import ./helpers/nets { net, ring_of_forks, written }

fn pools_of(transitions: [Text]) -> List<Text> {
  net(transitions).pools(billion).map(pool => written(pool))
}

test "burning methane has a pool for each element, and one more" {
  expect pools_of(nets.methane) == [
    "CH4 + CO2 + CO",
    "2 CH4 + H2O + H2",
    "2 O2 + 2 CO2 + H2O + CO",
    "4 O2 + 2 CO2 + 3 H2O + H2",
  ]
}

test "workers are pools, and jobs that come or go aren't" {
  expect pools_of(nets.print_shop) == ["idle + busy"]
  expect pools_of(nets.line(3, :closed))
    == ["idle 0 + busy 0", "idle 1 + busy 1", "idle 2 + busy 2"]
  expect pools_of(nets.line(20, :kanban)).size == 40
}

test "a ring of forks has a pool for each way round" {
  expect pools_of(ring_of_forks(2))
    == ["p0 + l0 + p1 + l1", "p0 + l0 + p1 + r1", "p0 + r0 + p1 + l1", "p0 + r0 + p1 + r1"]
  expect pools_of(ring_of_forks(8)).size == 256
}

test "40 forks have too many pools to list" {
  expect net(ring_of_forks(40)).pools(100_000_000) fails :out_of_budget(100_000_000)
}

test "a leak leaves those forks no pools, though it's the last transition" {
  expect pools_of(ring_of_forks(40) + ["p20 ->"]).is_empty()
}

test "a tangle of reactions that has few pools is cheap" {
  // Chains of 1 to 50 links trade links, so the chains and the links are both conserved.
  var rng = random.new(1), reactions = List<Text>()
  while reactions.size < 200 {
    (a, b, c) = (1 + rng.below(50), 1 + rng.below(50), 1 + rng.below(50))
    if 1 <= a + b - c <= 50 { reactions.push("C{a} + C{b} -> C{c} + C{a + b - c}") }
  }

  ends = net(reactions).pools(20_000_000).map(pool => (pool.weight("C1"), pool.weight("C50")))
  expect ends.sorted() == [(0, 49), (49, 0)]
}

test "a place that no transition changes is a pool by itself" {
  var kitchen = net(["dough + oven -> oven + bread + 0 crumbs"])
  kitchen.add_place("cat")
  expect kitchen.pools(billion).map(pool => written(pool))
    == ["dough + bread", "oven", "crumbs", "cat"]
  expect pools_of([]).is_empty()
}

test "a pool's weight may be too large" {
  expect net(["a -> {1 << 62} b", "b -> 4 c"]).pools(billion) fails :overflow("a")
  expect pools_of(["a -> 4 b"]) == ["4 a + b"]
  expect pools_of(["a -> {Int.max_value()} b"]) == ["{Int.max_value()} a + b"]
}

test "a weight that's only too large along the way is no overflow" {
  expect pools_of(["a -> {1 << 62} b", "b -> 4 c", "c -> a", "x -> y"]) == ["x + y"]
}

test "a budget of 0 or less has run out, even for a net with nothing in it" {
  budget = each(0, -1, Int.min_value())
  expect net(each(nets.print_shop, List<Text>())).pools(budget) fails :out_of_budget(budget)
}

// Returns how many pools a random net has, or none if one overflows.
fn check_random(edit rng: random.Rng, is_heavy: Bool) -> Int? {
  places = Size(1 + rng.below(8))
  sample = cones.draw(edit rng, places, Size(rng.below(6)), is_heavy)
  expected = cones.pools(sample.changes, places)
  found = sample.net.pools(billion) catch e {
    expect e is :overflow(place) and expected.any(pool => pool[place].to_int() is none)
    return none
  }

  expect found.map(pool => matrices.weights_of(pool, places)) == expected
  for pool in found {
    expect pool.weights.keys().is_sorted() and not pool.weights.values().has(0)
    expect sample.net.conserves(pool)
  }

  found.size
}

test "the pools are those that trying every set of places finds" (seed: u64, is_heavy: Bool) {
  var rng = random.new(seed)
  _ = check_random(edit rng, is_heavy)
}

test "such nets often have many pools, and often overflow" {
  var rng = random.new(1)
  outcomes = List.filled_by(200, at => check_random(edit rng, at % 2 == 0))
  expect outcomes.count(outcome => outcome is none) >= 10
  expect outcomes.count(outcome => outcome is some(count) and count >= 5) >= 20
}
