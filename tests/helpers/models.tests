// Two slow ways to analyze a sample, which share none of the package's code.

import ./samples { Action, Transition, place_count }

// The models' omega. No finite count in a sample comes near it.
pub const many = 1_000_000

pub fn is_at_least(a: [Int], b: [Int]) -> Bool {
  every place in 0..place_count { a[place] >= b[place] }
}

fn can_stand_in(a: [Int], b: [Int], capacities: [Int?]) -> Bool {
  is_at_least(a, b) and every place, most in capacities { most is none or a[place] == b[place] }
}

// A few generated nets would take minutes if the textbook model never pruned.
pub const most_unpruned = 200

// The textbook Karp-Miller graph. It prunes nothing but a state that it has already seen. If it's
// given `prune_after`, then after that many states it also skips any that one of those it has seen
// covers. That loses no bound, since every state that's seen is expanded.
//
// It has no slots. It skips a firing that passes a capacity, and one state only stands in for
// another if they agree on each place that has one.
pub fn textbook_states(
  transitions: [Transition],
  start: [Int],
  prune_after: Int?,
  capacities: [Int?] = [],
) -> Set<List<Int>> {
  var seen = Set<List<Int>>(), paths = List<List<List<Int>>>()
  paths.push([copy start])
  while paths.pop() is some(path) {
    state = path[path.size - 1]
    is_pruning = prune_after is some(limit) and seen.size >= limit
    if is_pruning and seen.any(known => can_stand_in(known, state, capacities)) { continue }
    if not seen.add(state) { continue }
    for transition in transitions {
      var next = transition.after(state) else continue
      if not samples.overfilled(state, next, capacities).is_empty() { continue }
      for place in 0..place_count {
        if state[place] == many { next[place] = many }
      }

      for ancestor in path {
        if can_stand_in(next, ancestor, capacities) {
          next = List.filled_by(place_count, place => if next[place] > ancestor[place] {
            many
          } else {
            next[place]
          })
        }
      }

      paths.push(path + [next])
    }
  }

  seen
}

// Works back from the target to the least states that can cover it. This has no omega at all.
pub fn covers_backward(actions: [Action], start: [Int], target: [Int]) -> Bool {
  var least: List<List<Int>> = [copy target], done = 0
  while done < least.size {
    for action in actions {
      var needed = copy least[done]
      for (place, weight) in action.outputs { needed[place] = max(needed[place] - weight, 0) }
      for (place, weight) in action.inputs { needed[place] += weight }
      if not least.any(known => is_at_least(needed, known)) { least.push(needed) }
    }

    done += 1
  }

  least.any(needed => is_at_least(start, needed))
}
