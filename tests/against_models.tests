// Compares the analysis with two slow methods that share none of its code.

import petri { Bound, Count }
import random
import ./helpers/budgets { billion }
import ./helpers/models { is_at_least, many, most_unpruned, textbook_states }
import ./helpers/samples { Action, Actions, Capacities, Tokens, Transition, place_count }

fn check(actions: [Action], start: [Int], target: [Int]) {
  analysis = samples.net_of(actions).analyze(samples.marking_of(start), billion)
  expect analysis.can_cover(samples.marking_of(target))
    == models.covers_backward(actions, start, target)

  transitions = actions.map(action => action.transition())
  check_bounds(analysis, textbook_states(transitions, start, prune_after: most_unpruned))
}

fn check_bounds(analysis: petri.Analysis<Int>, states: Set<List<Int>>) {
  var unbounded = List<Int>()
  for place in 0..place_count {
    most = states.map(state => state[place]).max() else panic("the start is always there")
    if most == many { unbounded.push(place) }
    expect analysis.bound(place)
      == if most == many { petri.Bound.unbounded } else { :at_most(most) }
  }

  expect analysis.unbounded_places() == unbounded
}

test "the analysis agrees with both models" (actions: Actions, start: Tokens, target: Tokens) {
  check(actions, samples.state_of(start), samples.state_of(target))
}

test "it agrees on a net whose unpruned graph has thousands of states" {
  actions = [
    Action { inputs: [(2, 1), (2, 1)], outputs: [(0, 3), (0, 3)] },
    Action { inputs: [(1, 0), (3, 1)], outputs: [(1, 2), (1, 2)] },
    Action { inputs: [(0, 0), (1, 3)], outputs: [(2, 3), (2, 3)] },
    Action { inputs: [(0, 1), (2, 0)], outputs: [(3, 3), (1, 3)] },
    Action { inputs: [(3, 1), (0, 2)], outputs: [(1, 2), (0, 3)] },
  ]

  check(actions, [3, 3, 3, 0], [1, 0, 2, 0])
}

// Returns the package's bounds, once they've been compared with those of a graph that skips no
// covered state. That graph has to have `state_count` states.
fn checked_bounds(transitions: [Transition], start: [Int], state_count: Int) -> List<Bound> {
  states = textbook_states(transitions, start, prune_after: none)
  expect states.size == state_count

  analysis = samples.net_with(transitions).analyze(samples.marking_of(start), billion)
  check_bounds(analysis, states)
  List.filled_by(place_count, place => analysis.bound(place))
}

// A b may be lost, so most states are covered by others. d only grows once c holds `needed` tokens.
fn leaky_net(needed: Count) -> List<Transition> {
  (a, b, c, d) = (0, 1, 2, 3)
  [
    Transition { inputs: [(a, 1)], outputs: [(b, 2)] },
    Transition { inputs: [(b, 1)], outputs: [(c, 1)] },
    Transition { inputs: [(b, 1)], outputs: [] },
    Transition { inputs: [(c, needed)], outputs: [(c, needed), (d, 1)] },
  ]
}

test "it agrees with an unpruned graph on growth that needs every token" {
  expect checked_bounds(leaky_net(20), [10, 0, 0, 0], state_count: 947)
    == [:at_most(10), :at_most(20), :at_most(20), :unbounded]
}

test "it agrees with an unpruned graph on growth that's one token out of reach" {
  expect checked_bounds(leaky_net(21), [10, 0, 0, 0], state_count: 946)
    == [:at_most(10), :at_most(20), :at_most(20), :at_most(0)]
}

test "it agrees with an unpruned graph on a ring whose shortcut loses tokens" {
  ring = [
    Transition { inputs: [(0, 1)], outputs: [(1, 2)] },
    Transition { inputs: [(1, 3)], outputs: [(2, 1)] },
    Transition { inputs: [(2, 2)], outputs: [(3, 1)] },
    Transition { inputs: [(3, 1)], outputs: [(0, 3)] },
    Transition { inputs: [(2, 1)], outputs: [(0, 1)] },
  ]

  expect checked_bounds(ring, [13, 0, 0, 0], state_count: 1258)
    == [:at_most(13), :at_most(26), :at_most(8), :at_most(4)]
}

test "it agrees with an unpruned graph on bounded places beside a queue that grows at once" {
  (queue, idle, busy, teams) = (0, 1, 2, 3)
  shop = [
    Transition { inputs: [], outputs: [(queue, 1)] },
    Transition { inputs: [(queue, 1), (idle, 1)], outputs: [(busy, 1)] },
    Transition { inputs: [(busy, 1)], outputs: [(idle, 1)] },
    Transition { inputs: [(busy, 1)], outputs: [] },
    Transition { inputs: [(busy, 3)], outputs: [(teams, 1)] },
  ]

  expect checked_bounds(shop, [0, 20, 0, 0], state_count: 673)
    == [:unbounded, :at_most(20), :at_most(20), :at_most(6)]
}

test "the analysis agrees with both models on busier nets" {
  var rng = random.new(1)
  for _ in 0..500 {
    actions = samples.busy_actions(edit rng)
    start = List.filled_by(place_count, _ => Int(rng.below(4)))
    check(actions, start, List.filled_by(place_count, _ => Int(rng.below(5))))
  }
}

fn check_capped(actions: [Action], capacities: [Int?], start: [Int], target: [Int]) {
  net = samples.capped(samples.net_of(actions), capacities)
  analysis = net.analyze(samples.marking_of(start), billion)
  transitions = actions.map(action => action.transition())
  states = textbook_states(transitions, start, most_unpruned, capacities)
  check_bounds(analysis, states)
  expect analysis.can_cover(samples.marking_of(target))
    == states.any(state => is_at_least(state, target))
}

test "with capacities, the analysis agrees with the textbook model" (
  actions: Actions,
  capacities: Capacities,
  start: Tokens,
  target: Tokens,
) {
  caps = samples.caps_of(capacities)
  check_capped(actions, caps, samples.state_of(start), samples.state_of(target))
}

test "it does so on busier nets, which often start with too many tokens" {
  var rng = random.new(1)
  for _ in 0..500 {
    (actions, caps) = (samples.busy_actions(edit rng), samples.random_caps(edit rng))
    start = List.filled_by(place_count, _ => Int(rng.below(6)))
    check_capped(actions, caps, start, List.filled_by(place_count, _ => Int(rng.below(5))))
  }
}
