// The budgets that tests give, and what a call needs of one.

import petri { Marking, Net }

pub const million = 1_000_000
pub const hundred_million = 100_000_000

// This is the one to give if a test isn't about cost.
pub const billion = 1_000_000_000

pub type Call = analysis | pools | ceilings | growth

// Returns all that a call says, or none if it runs out of the budget that it was given.
pub fn answer<Place: Key + Copy + Owned + Shown>(
  call: Call,
  net: Net<Place, Int>,
  start: Marking<Place>,
  budget: Int,
) -> Text? {
  match call {
    :analysis => {
      analysis = net.analyze(start, budget) catch :out_of_budget(given) {
        return ran_out(given, budget)
      }

      "{net.places().map(place => analysis.bound(place))}"
    }
    :pools => {
      pools = net.pools(budget) catch :out_of_budget(given) { return ran_out(given, budget) }
      "{pools.map(pool => pool.weights)}"
    }
    :ceilings => {
      ceilings = net.ceilings(start, budget) catch :out_of_budget(given) {
        return ran_out(given, budget)
      }

      "{net.places().map(place => ceilings.ceiling(place))}"
    }
    :growth => {
      growing = net.growing_places(start, budget) catch :out_of_budget(given) {
        return ran_out(given, budget)
      }

      "{growing}"
    }
  }
}

fn ran_out(reported: Int, budget: Int) -> Text? {
  expect reported == budget
  none
}

// Makes a call on each of some rising budgets. Once one is enough, each later one has to give the
// same answer. Returns the first that was enough.
pub fn check_rising<Place: Key + Copy + Owned + Shown>(
  call: Call,
  net: Net<Place, Int>,
  start: Marking<Place>,
  budgets: [Int],
) -> Int? {
  expect budgets.is_sorted()
  answers = budgets.map(budget => answer(call, net, start, budget))
  first = try answers.find_where(found => found is not none)
  for found in answers[first..] { expect found == answers[first] }
  budgets[first]
}

// The budgets from `first` up to `last`, a step apart, and then `last` itself.
pub fn budgets_up_to(last: Int, first: Int, step: Int) -> List<Int> {
  var budgets = List<Int>()
  for budget in first..last by step { budgets.push(budget) }
  budgets + [last]
}

pub fn completes<Place: Key + Copy + Owned + Shown>(
  net: Net<Place, Int>,
  start: Marking<Place>,
  budget: Int,
) -> Bool {
  answer(:analysis, net, start, budget) is not none
}

// Returns the least budget on which an analysis completes.
pub fn least_budget<Place: Key + Copy + Owned + Shown>(
  net: Net<Place, Int>,
  start: Marking<Place>,
) -> Int {
  var too_small = 0, enough = 1
  while not completes(net, start, enough) {
    expect enough < billion
    (too_small, enough) = (enough, 2 * enough)
  }

  while enough - too_small > 1 {
    middle = (too_small + enough) / 2
    if completes(net, start, middle) { enough = middle } else { too_small = middle }
  }

  enough
}
