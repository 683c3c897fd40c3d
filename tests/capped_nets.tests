// What the package says about a whole net, once some of its places have capacities.

import petri { Bound }
import ./helpers/budgets { hundred_million, least_budget }
import ./helpers/nets { capped, net, tokens }

const most = Int.max_value()

fn bounds(transitions: [Text], capacities: Str, start: Str) -> List<Bound> {
  made = capped(transitions, capacities)
  analysis = made.analyze(tokens(start), budget: 100_000)
  made.places().map(place => analysis.bound(place))
}

test "a capacity that's never reached changes no answer about the print shop" {
  (shop, start) = (capped(nets.print_shop, "5 busy"), tokens("2 idle"))
  expect shop.conserved_quantities().map(nets.written) == ["idle + busy"]
  expect shop.pools(hundred_million).map(nets.written) == ["idle + busy"]
  expect shop.ceilings(start, hundred_million).ceiling("busy") is some(ceiling)
    and ceiling.count == 2
    and nets.written(ceiling.reason) == "idle + busy"

  analysis = shop.analyze(start, hundred_million)
  expect analysis.unbounded_places() == ["queue"] and not analysis.can_cover(tokens("3 busy"))
  expect shop.growing_places(start, hundred_million) == ["queue"]
}

test "quantities, pools and ceilings only come from the arcs" {
  (shop, start) = (capped(nets.print_shop, "2 queue + 1 busy"), tokens("2 idle"))
  expect shop.conserved_quantities().map(nets.written) == ["idle + busy"]
  expect shop.pools(hundred_million).map(nets.written) == ["idle + busy"]
  ceilings = shop.ceilings(start, hundred_million)
  expect ceilings.ceiling("queue") is none and ceilings.ceiling("busy")?.count == 2
}

test "a queue with a capacity doesn't pile up" {
  analysis = capped(nets.print_shop, "2 queue").analyze(tokens("2 idle"), hundred_million)
  expect analysis.unbounded_places().is_empty() and analysis.bound("queue") == :at_most(2)
  expect analysis.can_cover(tokens("2 queue + 2 busy"))
  expect not analysis.can_cover(tokens("3 queue"))
}

test "a bound may fall short of a capacity, and a full place holds back others" {
  expect bounds(["-> 3 stock + bill"], "7 stock", "") == [:at_most(6), :at_most(2)]
  expect bounds(["-> 3 stock + bill", "stock ->"], "7 stock", "") == [:at_most(7), :unbounded]
  expect bounds(["E -> E + P"], "1 E", "E") == [:at_most(1), :unbounded]
}

test "fewer tokens can do what more can't" {
  expect bounds(["x ->", "key -> 2 x + prize"], "2 x", "2 x + key")
    == [:at_most(2), :at_most(1), :at_most(1)]
}

test "a start that holds too many has to come down before it goes up" {
  expect bounds(["x -> x + y"], "2 x", "5 x") == [:at_most(5), :unbounded]
  expect bounds(["3 x ->", "-> x + y"], "2 x", "5 x") == [:at_most(5), :at_most(0)]
  expect bounds(["4 x ->", "-> x + y"], "2 x", "5 x") == [:at_most(5), :at_most(1)]
}

test "capacities are exact at the largest Int" {
  expect bounds(["-> c"], "{most} c", "{most - 1} c") == [:at_most(most)]
  expect bounds(["-> {most} c + d"], "{most} c", "") == [:at_most(most), :at_most(1)]

  // x starts as far above its capacity as it can, and is then emptied.
  for (capacity, rise, made) in [(0, 1, 0), (1, 1, 1), (1, 2, 0), (most - 1, most, 0)] {
    expect bounds(["{most} x ->", "-> {rise} x + y"], "{capacity} x", "{most} x")
      == [:at_most(most), :at_most(made)]
  }
}

test "only a firing that has room can overflow" {
  expect bounds(["key -> c + d"], "0 d", "key + {most} c")[1] == :at_most(most)
  roomy = capped(["key -> c + d"], "1 d")
  expect roomy.analyze(tokens("key + {most} c"), hundred_million) fails :overflow("c")
}

test "a large capacity can use up the budget" {
  shop = capped(nets.print_shop, "{most} queue")
  expect shop.analyze(tokens("2 idle"), 100_000) fails :out_of_budget(100_000)
}

test "an analysis is of the net as it was, and a lifted capacity costs nothing" {
  var shop = capped(nets.print_shop, "2 queue")
  analysis = shop.analyze(tokens("2 idle"), hundred_million)
  shop.lift_capacity("queue")
  expect analysis.bound("queue") == :at_most(2)
  expect shop.analyze(tokens("2 idle"), hundred_million).bound("queue") == :unbounded
  expect least_budget(shop, tokens("2 idle"))
    == least_budget(net(nets.print_shop), tokens("2 idle"))
}
