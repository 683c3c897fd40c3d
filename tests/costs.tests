// Pools, ceilings and the growth check keep to their budgets, on nets that are built to be costly.

import petri { Count, Marking, Net }
import tasks
import ./helpers/nets { net, tokens }

fn numbered(name: Str, count: Size) -> Text {
  List.filled_by(count, at => "{name}{at}").join(" + ")
}

type Shape = many_pools | many_pairs | many_places | long_numbers | long_ring | shrinking_row

fn costly_net(shape: Shape) -> Net<Text, Int> {
  net(match shape {
    :many_pools => nets.ring_of_forks(40)
    :many_pairs => ["{numbered("p", 1000)} -> {numbered("q", 1000)}"]
    :many_places => ["{numbered("0 p", 20_000)} ->"]
    :long_numbers =>
      List.filled_by(500, at => "{(1 << 62) - at} p{at} -> {(1 << 61) + at} p{at + 1}")
    :long_ring => nets.ring(1000)
    // A row that once had 5,000 numbers is copied for each of 300 places.
    :shrinking_row => List.filled(5000, Text("p0 -> p1")) + ["p1 -> {numbered("q", 300)}"]
  })
}

test "each call keeps only a few bytes for each unit of its budget" {
  made = costly_net(each(Shape.all))
  var start = tokens("{1 << 62} p0")

  // The growth check leaves out a transition that no tokens can get to.
  if each(false, true) {
    for place in made.places() { start.set(place, max(start.tokens(place), 1)) }
  }

  budget = 5_000_000

  // The extra is for reading the net, which is free.
  limits = tasks.Limits { memory: 5 * budget + 500 * made.transitions().size }
  expect tasks.isolated(limits: limits, () => {
    _ = made.pools(budget) catch :out_of_budget(_) {}
    _ = made.ceilings(start, budget) catch :out_of_budget(_) {}
    _ = made.growing_places(start, budget) catch :out_of_budget(_) {}
  }) succeeds
}

test "a small budget doesn't pay for any of those nets" {
  (made, start) = (costly_net(each(Shape.all)), tokens("{1 << 62} p0"))
  expect made.pools(1000) fails :out_of_budget(1000)
  expect made.ceilings(start, 1000) fails :out_of_budget(1000)
  expect made.growing_places(start, 1000) fails :out_of_budget(1000)
}

test "a search of a net with many capacities keeps to its budget's bytes" {
  places = List.filled_by(5000, at => "p{at}")
  made = nets.capped(
    places.map(place => "idle -> {place}") + ["10 idle -> 10 idle + q"],
    places.join(" + "),
  )
  (start, budget) = (tokens("9 idle"), 5_000_000)
  limits = tasks.Limits { memory: 5 * budget + 1000 * made.transitions().size }
  tasks.isolated(limits: limits, () => {
    expect made.analyze(start, budget) fails :out_of_budget(budget)
    _ = made.growing_places(start, budget) catch :out_of_budget(_) {}
  })
}
