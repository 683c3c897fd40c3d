// Compares the analysis with two slow methods that share none of its code.

import petri
import random
import ./samples { Action, Actions, Tokens, place_count }

// A budget that no sample comes near.
const plenty = 1_000_000_000

// The models' omega. No finite count in a sample comes near it.
const many = 1_000_000

fn is_at_least(a: [Int], b: [Int]) -> Bool {
  every place in 0..place_count { a[place] >= b[place] }
}

const most_unpruned = 200

// The textbook Karp-Miller graph. It prunes nothing but a state that it has already seen. A few
// nets would take minutes that way, so after `most_unpruned` states it also skips any that one of
// those it has seen covers. That loses no bound, since every state that's seen is expanded.
fn textbook_states(actions: [Action], start: [Int]) -> Set<List<Int>> {
  var seen = Set<List<Int>>(), paths = List<List<List<Int>>>()
  paths.push([copy start])
  while paths.pop() is some(path) {
    state = path[path.size - 1]
    if seen.size >= most_unpruned and seen.any(known => is_at_least(known, state)) { continue }
    if not seen.add(state) { continue }
    for action in actions {
      var next = samples.after(state, action) else continue
      for place in 0..place_count {
        if state[place] == many { next[place] = many }
      }

      for ancestor in path {
        if is_at_least(next, ancestor) {
          next = List.filled_by(place_count, place => if next[place] > ancestor[place] {
            many
          } else {
            next[place]
          })
        }
      }

      paths.push(path + [next])
    }
  }

  seen
}

// Works back from the target to the least states that can cover it. This has no omega at all.
pub fn covers_backward(actions: [Action], start: [Int], target: [Int]) -> Bool {
  var least: List<List<Int>> = [copy target], done = 0
  while done < least.size {
    for action in actions {
      var needed = copy least[done]
      for (place, weight) in action.outputs { needed[place] = max(needed[place] - weight, 0) }
      for (place, weight) in action.inputs { needed[place] += weight }
      if not least.any(known => is_at_least(needed, known)) { least.push(needed) }
    }

    done += 1
  }

  least.any(needed => is_at_least(start, needed))
}

fn check(actions: [Action], start: [Int], target: [Int]) {
  analysis = samples.net_of(actions).analyze(samples.marking_of(start), plenty)
  expect analysis.can_cover(samples.marking_of(target)) == covers_backward(actions, start, target)

  states = textbook_states(actions, start)
  var unbounded = List<Int>()
  for place in 0..place_count {
    most = states.map(state => state[place]).max() else panic("the start is always there")
    if most == many { unbounded.push(place) }
    expect analysis.bound(place)
      == if most == many { petri.Bound.unbounded } else { :at_most(most) }
  }

  expect analysis.unbounded_places() == unbounded
}

test "the analysis agrees with both models" (actions: Actions, start: Tokens, target: Tokens) {
  check(actions, samples.state_of(start), samples.state_of(target))
}

test "it agrees on a net whose unpruned graph has thousands of states" {
  actions = [
    Action { inputs: [(2, 1), (2, 1)], outputs: [(0, 3), (0, 3)] },
    Action { inputs: [(1, 0), (3, 1)], outputs: [(1, 2), (1, 2)] },
    Action { inputs: [(0, 0), (1, 3)], outputs: [(2, 3), (2, 3)] },
    Action { inputs: [(0, 1), (2, 0)], outputs: [(3, 3), (1, 3)] },
    Action { inputs: [(3, 1), (0, 2)], outputs: [(1, 2), (0, 3)] },
  ]

  check(actions, [3, 3, 3, 0], [1, 0, 2, 0])
}

test "a small budget gives the same answer or none" (actions: Actions, tokens: Tokens, budget: u8) {
  net = samples.net_of(actions)
  start = samples.marking_of(samples.state_of(tokens))
  hurried = net.analyze(start, budget) catch e {
    expect e == :out_of_budget(budget)
    return
  }

  full = net.analyze(start, plenty)
  for place in 0..place_count { expect hurried.bound(place) == full.bound(place) }
}

test "the analysis agrees with both models on busier nets" {
  var rng = random.new(1)
  for _ in 0..500 {
    actions = samples.busy_actions(edit rng)
    start = List.filled_by(place_count, _ => Int(rng.below(4)))
    check(actions, start, List.filled_by(place_count, _ => Int(rng.below(5))))
  }
}
