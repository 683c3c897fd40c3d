// What an analysis has to pay for. Each figure is work that the search can't avoid.

import petri { Count, Marking, Net }
import tasks
import ./helpers/budgets { completes }

// It moves tokens one at a time, so there's one more state than there are tokens.
fn conveyor() -> Net<Int, Int> {
  var net = Net<Int, Int>.new()
  net.add_transition(0, [(0, 1)], [(1, 1)])
  net
}

test "each state of a wide net is paid for by its width" {
  var net = conveyor()
  for place in 2..1000 { net.add_place(place) }
  start = Marking<Int>.of([(0, 50)])
  expect not completes(net, start, 50 * 1000)
  expect completes(net, start, 100 * 50 * 1000)
}

test "a transition that's never enabled is paid for by its arcs, in every state" {
  var net = conveyor(), start = Marking<Int>.of([(0, 50)])

  // Only the last of these 40 places is empty, so every arc has to be read.
  inputs = List.filled_by(40, at => (2 + at, Count(1)))
  for place in 2..41 { start.set(place, 1) }
  for transition in 1..=200 { net.add_transition(transition, inputs, []) }
  expect not completes(net, start, 50 * 200 * 40)
  expect completes(net, start, 2 * 50 * 200 * 40)
}

// Each of these states goes at the top of the index, so it's about as cheap as a state can be.
test "a search keeps only a few bytes for each unit of its budget" {
  var net = Net<Int, Int>.new()
  for place in reverse 0..=2000 { net.add_place(place) }
  for at in 1..=2000 { net.add_transition(at, [(0, 1)], [(at, 1)]) }
  (start, budget) = (Marking<Int>.of([(0, 1)]), 20_000_000)
  limits = tasks.Limits { memory: 5 * budget }
  expect not tasks.isolated(limits: limits, () => completes(net, start, budget))
}

test "even a net with nothing in it needs some budget" {
  expect not completes(Net<Int, Int>.new(), Marking<Int>.new(), each(Int.min_value(), -1, 0))
  expect completes(Net<Int, Int>.new(), Marking<Int>.new(), each(10, Int.max_value()))
}
