// Small generated nets, and a plain model of firing that calls nothing of the package's.

import petri { Count, Marking, Net }
import random

pub const place_count = 4

pub type Few = Int where 0 <= it <= 3
pub type Place = Int where 0 <= it < place_count

// One transition. Listing arcs, and not a weight for every place, keeps most nets lively.
pub data Action { inputs: [(Place, Few); 2], outputs: [(Place, Few); 2] }

pub type Actions = List<Action> where it.size <= 5
pub type Tokens = [Few; place_count]
pub type Capacities = [Few?; place_count]

// A transition with any number of arcs, of any weight, for nets that are written by hand.
pub data Transition { inputs: List<(Int, Count)>, outputs: List<(Int, Count)> }

pub fn Action.transition(self) -> Transition {
  Transition { inputs: widened(@inputs), outputs: widened(@outputs) }
}

// The net has every place, and its transitions are named by their positions.
pub fn net_with(transitions: [Transition]) -> Net<Int, Int> {
  var net = Net<Int, Int>.new()
  for place in 0..place_count { net.add_place(place) }
  for at, transition in transitions {
    net.add_transition(at, transition.inputs, transition.outputs)
  }

  net
}

pub fn net_of(actions: [Action]) -> Net<Int, Int> {
  net_with(actions.map(action => action.transition()))
}

pub fn capped(take net: Net<Int, Int>, capacities: [Int?]) -> Net<Int, Int> {
  for place, capacity in capacities {
    if capacity is some(most) { net.set_capacity(place, most) }
  }

  net
}

pub fn caps_of(capacities: Capacities) -> List<Int?> {
  capacities[..].map(capacity => capacity.map(most => Int(most)))
}

fn widened(arcs: [(Place, Few)]) -> List<(Int, Count)> {
  arcs.map(((place, weight)) => (Int(place), Count(weight)))
}

pub fn state_of(tokens: Tokens) -> List<Int> { tokens.map(count => Int(count)) }

pub fn marking_of(state: [Int]) -> Marking<Int> {
  var marking = Marking<Int>.new()
  for place, count in state { marking.set(place, count) }
  marking
}

// Returns the state after a firing, or none if it would overdraw a place.
pub fn Transition.after(self, state: [Int]) -> List<Int>? {
  var next = copy state
  for (place, weight) in @inputs { next[place] -= weight }
  if next.any(count => count < 0) { return none }
  for (place, weight) in @outputs { next[place] += weight }
  next
}

pub fn after(state: [Int], action: Action) -> List<Int>? { action.transition().after(state) }

// Returns the places that a firing from one state to the next raises to more than their capacities.
pub fn overfilled(state: [Int], next: [Int], capacities: [Int?]) -> List<Int> {
  List
    .filled_by(capacities.size, place => Int(place))
    .filter(place => capacities[place] is some(most) and next[place] > max(most, state[place]))
}

// Generated values lean toward 0, which makes many nets trivial. In these, each transition has an
// input, so growth has to come from a loop.
pub fn busy_actions(edit rng: random.Rng) -> List<Action> {
  var actions = List<Action>()
  for _ in 0..2 + rng.below(4) {
    actions.push(Action { inputs: random_arcs(edit rng), outputs: random_arcs(edit rng) })
  }

  actions
}

pub fn random_caps(edit rng: random.Rng) -> List<Int?> {
  List.filled_by(place_count, _ => if rng.below(2) == 0 { none } else { Int(rng.below(6)) })
}

fn random_arcs(edit rng: random.Rng) -> [(Place, Few); 2] {
  [(rng.below(place_count), 1 + rng.below(2)), (rng.below(place_count), rng.below(3))]
}
