// The budgets that tests give, and what a call needs of one.

import petri { Marking, Net }

pub const million = 1_000_000
pub const hundred_million = 100_000_000

// This is the one to give if a test isn't about cost.
pub const billion = 1_000_000_000

pub fn completes<Place: Key + Copy + Owned>(
  net: Net<Place, Int>,
  start: Marking<Place>,
  budget: Int,
) -> Bool {
  _ = net.analyze(start, budget) catch e {
    expect e == :out_of_budget(budget)
    return false
  }

  true
}

pub fn least_budget<Place: Key + Copy + Owned>(net: Net<Place, Int>, start: Marking<Place>) -> Int {
  var too_small = 0, enough = 1
  while not completes(net, start, enough) {
    expect enough < billion
    (too_small, enough) = (enough, 2 * enough)
  }

  while enough - too_small > 1 {
    middle = (too_small + enough) / 2
    if completes(net, start, middle) { enough = middle } else { too_small = middle }
  }

  enough
}
