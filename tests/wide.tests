// Nets with many places. A search that fails to accelerate gives no wrong answer, but never gives
// one at all, and no proof rules that out. So each of these has to complete.

import petri { Count, Marking, Net }
import random
import ./helpers/budgets { billion }
import ./helpers/samples { Few, Place, place_count }

// The arcs of one branch's transition, which also needs that branch to have been chosen.
fn branch_arcs(branch: Int, arcs: [(Place, Few)]) -> List<(Text, Count)> {
  arcs.map(((place, weight)) => ("{branch}.{place}", Count(weight))) + [("{branch}", Count(1))]
}

test "each branch of a choice between small nets has that net's bounds" (seed: u64) {
  var rng = random.new(seed), net = Net<Text, Text>.new(), expected = Map<Text, petri.Bound>()
  for branch in 0..2 + rng.below(7) {
    actions = samples.busy_actions(edit rng)
    start = List.filled_by(place_count, place => (Place(place), Few(rng.below(4))))
    net.add_transition("choose {branch}", [("undecided", 1)], branch_arcs(branch, start))
    for at, action in actions {
      net.add_transition(
        "{branch}.{at}",
        branch_arcs(branch, action.inputs),
        branch_arcs(branch, action.outputs),
      )
    }

    tokens = samples.marking_of(start.map(((_, count)) => Int(count)))
    alone = samples.net_of(actions).analyze(tokens, billion)
    for place in 0..place_count { expected["{branch}.{place}"] = alone.bound(place) }
  }

  analysis = net.analyze(Marking<Text>.of([("undecided", 1)]), billion)
  for place, bound in expected { expect analysis.bound(place) == bound }
}

test "growth is found however long its loop is, and however many queues it fills" {
  (steps, queues) = (each(1, 2, 100), each(1, 5, 70))
  var net = Net<Text, Text>.new()
  for at in 1..steps {
    net.add_transition("do {at}", [("step {at}", 1)], [("step {at + 1}", 1)])
  }

  net.add_transition("repeat", [("step {steps}", 1)], [("step 1", 1), ("queue 1", 1)])
  for at in 1..queues {
    net.add_transition("pass {at}", [("queue {at}", 1)], [("queue {at + 1}", 1)])
  }

  analysis = net.analyze(Marking<Text>.of([("step 1", 1)]), billion)
  expect analysis.unbounded_places() == List.filled_by(queues, at => "queue {at + 1}")
}
