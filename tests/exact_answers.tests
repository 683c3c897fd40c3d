// Answers that an importer can see, down to which basis, which reason and which words it gets.

import ./helpers/budgets { billion }
import ./helpers/nets { capped, net, tokens, written }

test "methane has this basis, in this order" {
  expect net(nets.methane).conserved_quantities().map(written)
    == ["-1 CH4 + 2 O2 + CO2 + H2O", "CH4 + CO2 + CO", "2 CH4 + H2O + H2"]
}

test "each place of a chain has its own reason, and a bound that may be lower" {
  (chain, start) = (net(["3 a -> 2 b", "3 b -> 2 c"]), tokens("8 a"))
  expect chain.pools(billion).map(written) == ["4 a + 6 b + 9 c"]

  (ceilings, analysis) = (chain.ceilings(start, billion), chain.analyze(start, billion))
  for (place, count, reason, bound) in [
    ("a", 8, "a", 8),
    ("b", 5, "2 a + 3 b", 4),
    ("c", 3, "4 a + 6 b + 9 c", 2),
  ] {
    expect ceilings.ceiling(place) is some(ceiling)
      and ceiling.count == count
      and written(ceiling.reason) == reason
    expect analysis.bound(place) == :at_most(bound)
  }
}

test "ceilings and an analysis are of the net as it was" {
  var made = net(["a -> b"])
  start = tokens("3 a")
  (ceilings, analysis) = (made.ceilings(start, billion), made.analyze(start, billion))
  made.add_transition(1, [], [("b", 1), ("c", 1)])
  expect ceilings.ceiling("b")?.count == 3 and analysis.bound("b") == :at_most(3)
  expect ceilings.ceiling("c") fails :unknown_place("c")
  expect analysis.bound("c") fails :unknown_place("c")

  expect made.ceilings(start, billion).ceiling(each("b", "c")) is none
  expect made.analyze(start, billion).unbounded_places() == ["b", "c"]
}

test "places that were declared first come first, even one with no arcs" {
  (made, start) = (net(["-> x + y"], declared_first: ["spare", "y"]), tokens("4 spare"))
  expect made.ceilings(start, billion).ceiling("spare") is some(ceiling)
    and ceiling.count == 4
    and written(ceiling.reason) == "spare"

  analysis = made.analyze(start, billion)
  expect analysis.bound("spare") == :at_most(4) and analysis.unbounded_places() == ["y", "x"]
  expect made.growing_places(start, billion) == ["y", "x"]
}

test "a log behind a gate only grows if there's a key" {
  made = net(nets.philosophers(30) + ["key -> gate", "gate -> gate + log"])
  var start = nets.laid_table(30)
  expect made.growing_places(start, 10_000_000).is_empty()
  start.set("key", 1)
  expect made.growing_places(start, 10_000_000) == ["log"]
}

test "what grows from a start that holds too many depends on how far it can come down" {
  var made = capped(["4 x ->", "-> x + y"], "2 x")
  start = tokens("5 x")
  expect made.growing_places(start, billion).is_empty()
  made.add_transition(2, [("x", 1)], [])
  expect made.growing_places(start, billion) == ["y"]
  made.lift_capacity("x")
  expect made.growing_places(start, billion) == ["x", "y"]
}

fn refusal<Failure: Shown>(call: fn() fails Failure) -> Text? {
  call() catch e { return "{e}" }
  none
}

test "the print shop's refusals have these words" {
  var shop = capped(nets.print_shop, "0 queue"), marking = tokens("2 idle")
  expect refusal(() => { _ = shop.pools(5) })
    == "listing the pools needs more work than its budget of 5"
  expect refusal(() => { _ = shop.ceilings(marking, 5) })
    == "the ceilings need more work than their budget of 5"
  expect refusal(() => shop.fire(edit marking, 0))
    == "the place queue would have more tokens than its capacity"
}
