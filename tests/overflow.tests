// Generated nets whose counts and weights are near the largest Int.

import petri { Count, Marking, Net }
import random
import ./helpers/budgets { billion }
import ./helpers/models
import ./helpers/samples { Action, Place, place_count }

const most = Int.max_value()

// How an analysis ended. `:full` means that it completed, and some bound is the largest Int.
type Outcome = completed | full | overflowed | undecided

// Turns each token of a small net's place into `factor` tokens. The start gets `spare` more, which
// are too few to enable anything, so the large net fires exactly as the small one does.
data Scale { factor: Int, spare: Int }

fn Scale.of_count(self, count: Int) -> i128 { i128(count) * @factor + @spare }

fn Scale.of_bound(self, bound: petri.Bound) -> i128? {
  if bound is :at_most(count) { @of_count(count) } else { none }
}

// Makes a count of `limit` come to the largest Int, or to one more or less.
fn scale_for(actions: [Action], place: Int, start: Int, edit rng: random.Rng) -> Scale {
  small = samples.net_of(actions)
  weights = small.transitions().map(at => max(small.consumes(at, place), small.produces(at, place)))
  limit = max(max(weights.max() else 0, start), 1) + rng.below(3)
  factor = (most - 1) / limit
  miss = rng.below(if limit > start { 3 } else { 2 }) - 1
  Scale { factor, spare: most - factor * limit + miss }
}

fn scaled_arcs(arcs: [(Place, samples.Few)], scales: [Scale]) -> List<(Int, Count)> {
  arcs.map(((place, weight)) => (Int(place), Count(weight * scales[place].factor)))
}

fn scaled_marking(state: [Int], scales: [Scale]) -> Marking<Int> {
  samples.marking_of(List.filled_by(place_count, at => Int(scales[at].of_count(state[at]))))
}

// The small net's analysis, which is nowhere near an overflow, says what the large one's has to be.
fn check_scaled(edit rng: random.Rng) -> Outcome {
  actions = samples.busy_actions(edit rng)
  start = List.filled_by(place_count, _ => Int(rng.below(4)))
  scales = List.filled_by(place_count, place => scale_for(actions, place, start[place], edit rng))
  var net = samples.net_of([])
  for at, action in actions {
    net.add_transition(at, scaled_arcs(action.inputs, scales), scaled_arcs(action.outputs, scales))
  }

  small = samples.net_of(actions).analyze(samples.marking_of(start), billion)
  peaks = List.filled_by(place_count, place => scales[place].of_bound(small.bound(place)))
  analysis = net.analyze(scaled_marking(start, scales), billion) catch e {
    expect e is :overflow(place)
      and (peaks[place] is none or peaks[place] is some(peak) and peak > most)
    return :overflowed
  }

  for place, peak in peaks {
    match analysis.bound(place) {
      :at_most(bound) => expect peak == i128(bound)
      :unbounded => expect peak is none
    }
  }

  // One token more than a scaled count takes a whole token more in the small net.
  target = List.filled_by(place_count, place => Int(rng.below(start[place] + 1)))
  var wanted = scaled_marking(target, scales), needed = copy target
  place = rng.below(place_count)
  if wanted.tokens(place) < most {
    wanted.set(place, wanted.tokens(place) + 1)
    needed[place] += 1
  }

  expect analysis.can_cover(wanted) == models.covers_backward(actions, start, needed)
  if peaks.has(i128(most)) { :full } else { :completed }
}

// One transition, with a weight for every place.
data Move { inputs: List<Int>, outputs: List<Int> }

const extremes = [1, 2, most / 3, most / 2, most / 2 + 1, most - 2, most - 1, most]

fn extreme_counts(edit rng: random.Rng) -> List<Int> {
  List.filled_by(place_count, _ => if rng.below(2) == 0 { 0 } else { extremes[rng.below(8)] })
}

fn arcs_of(weights: [Int]) -> List<(Int, Count)> {
  List.filled_by(place_count, place => (Int(place), Count(weights[place])))
}

const most_states = 60

// Fires everything, in numbers that are too wide to overflow. It stops soon after `most_states`.
fn reachable(moves: [Move], start: [Int], capacities: [Int?]) -> List<List<i128>> {
  var states: List<List<i128>> = [start.map(count => i128(count))], done = 0
  while done < states.size <= most_states {
    state = copy states[done]
    for move in moves {
      if every place, count in state { count >= move.inputs[place] } {
        next = List.filled_by(place_count, at => state[at] - move.inputs[at] + move.outputs[at])
        has_room = every place, capacity in capacities {
          if capacity is some(limit) { next[place] <= limit or next[place] <= state[place] }
        }

        if has_room { states.push_unique(next) }
      }
    }

    done += 1
  }

  states
}

// These counts have no common scale, so the model is the reachable markings themselves. If there
// are too many to list, it can only say that no bound is too low.
fn check_extreme(edit rng: random.Rng, capacities: [Int?] = []) -> Outcome {
  var moves = List<Move>(), net = samples.capped(samples.net_of([]), capacities)
  for at in 0..1 + rng.below(4) {
    moves.push(Move { inputs: extreme_counts(edit rng), outputs: extreme_counts(edit rng) })
    net.add_transition(at, arcs_of(moves[at].inputs), arcs_of(moves[at].outputs))
  }

  start = List.filled_by(place_count, _ => extremes[rng.below(8)])
  states = reachable(moves, start, capacities)
  is_whole = states.size <= most_states
  peaks = List.filled_by(place_count, place => states.map(state => state[place]).max() else 0)
  analysis = net.analyze(
    samples.marking_of(start),
    if is_whole { billion } else { 20_000 },
  ) catch e {
    if not is_whole { return :undecided }
    expect e is :overflow(place) and peaks[place] > most
    return :overflowed
  }

  for place, peak in peaks {
    match analysis.bound(place) {
      :at_most(bound) => expect if is_whole { bound == peak } else { bound >= peak }
      :unbounded => expect not is_whole
    }
  }

  if not is_whole { :undecided } else if peaks.has(most) { :full } else { :completed }
}

test "a net that's scaled up to the largest Int has the small one's answers" (seed: u64) {
  var rng = random.new(seed)
  _ = check_scaled(edit rng)
}

test "so have two that are too much for the textbook construction" {
  var rng = random.new(each(262_206, 8_142_573_111))
  _ = check_scaled(edit rng)
}

test "a net with extreme weights has its reachable markings' bounds" (seed: u64) {
  var rng = random.new(seed)
  _ = check_extreme(edit rng)
}

test "those nets often overflow, and often just fit" {
  is_scaled = each(true, false)
  var rng = random.new(1)
  outcomes = List.filled_by(500, _ => if is_scaled {
    check_scaled(edit rng)
  } else {
    check_extreme(edit rng)
  })

  for wanted in [Outcome.completed, :full, :overflowed] {
    expect outcomes.count(outcome => outcome == wanted) >= 25
  }
}

test "nets with extreme capacities have their reachable markings' bounds too" {
  var rng = random.new(1), outcomes = List<Outcome>()
  for _ in 0..2000 {
    capacities = extreme_counts(edit rng).map(count => if rng.below(2) == 0 { none } else { count })
    outcomes.push(check_extreme(edit rng, capacities))
  }

  for wanted in [Outcome.completed, :full, :overflowed] {
    expect outcomes.count(outcome => outcome == wanted) >= 25
  }
}
