// Nets with named places, which several files of tests use.

import petri { Count, Marking, Net, Quantity }
import random

// Reads places and their numbers, such as "CH4 + 2 O2".
fn terms(text: Str) -> List<(Text, Count)> {
  var found = List<(Text, Count)>()
  for term in text.split('+') {
    if term.is_blank() { continue }
    (head, rest) = term.trim().cut(' ')
    if head.to_int() is some(count) and rest is some(name) {
      found.push((name, count))
    } else {
      found.push((term.trim(), 1))
    }
  }

  found
}

pub fn tokens(text: Str) -> Marking<Text> { Marking<Text>.of(terms(text)) }

// Each transition is written as in "2 a -> b + c", and is named by its position.
pub fn net(transitions: [Text], declared_first: [Text] = []) -> Net<Text, Int> {
  var made = Net<Text, Int>.new()
  for place in declared_first { made.add_place(place) }
  for at, transition in transitions {
    (inputs, outputs) = transition.cut_text("->")
    made.add_transition(at, terms(inputs), terms(outputs else panic("a transition has an arrow")))
  }

  made
}

// The same, with capacities that are written as in "2 a + 0 b".
pub fn capped(transitions: [Text], capacities: Str) -> Net<Text, Int> {
  with_capacities(net(transitions), capacities)
}

pub fn with_capacities(take made: Net<Text, Int>, capacities: Str) -> Net<Text, Int> {
  for (place, capacity) in terms(capacities) { made.set_capacity(place, capacity) }
  made
}

pub type Order =
  | as_written
  | transitions_reversed
  | transitions_shuffled
  | places_reversed
  | places_sorted
  | places_shuffled
  | both_shuffled

// The same net, entered in another order. The seed chooses a shuffle.
pub fn entered(transitions: [Text], order: Order, seed: u64) -> Net<Text, Int> {
  var rng = random.new(seed), listed = copy transitions, places = net(transitions).places()
  match order {
    :transitions_reversed => listed.reverse()
    :transitions_shuffled | :both_shuffled => rng.shuffle(edit listed)
    else => {}
  }

  match order {
    :places_reversed => places.reverse()
    :places_sorted => places.sort()
    :places_shuffled | :both_shuffled => rng.shuffle(edit places)
    else => places.clear()
  }

  net(listed, places)
}

pub fn written(quantity: Quantity<Text>) -> Text {
  quantity.weights
    .map((place, weight) => if weight == 1 { place } else { "{weight} {place}" })
    .join(" + ")
}

pub const methane: List<Text> = [
  "CH4 + 2 O2 -> CO2 + 2 H2O",
  "2 CO + O2 -> 2 CO2",
  "2 H2 + O2 -> 2 H2O",
  "CH4 + H2O -> CO + 3 H2",
]

pub const print_shop: List<Text> = ["-> queue", "queue + idle -> busy", "busy -> idle"]

// c only grows if there are enough a for three b.
pub const threshold: List<Text> = ["2 a -> b", "3 b -> 3 b + c", "a + key -> key + d"]

pub fn enzymes() -> List<Text> {
  var transitions = List<Text>()
  for (s, z, p) in [("K", "E", "Kp"), ("Kp", "E", "Kpp"), ("Kpp", "F", "Kp"), ("Kp", "F", "K")] {
    transitions += ["{s} + {z} -> {s}{z}", "{s}{z} -> {s} + {z}", "{s}{z} -> {p} + {z}"]
  }

  transitions
}

// A line is closed if no jobs arrive. On a kanban line they do, but each needs a slot in its queue.
pub type Supply = closed | open | kanban

pub fn line(stages: Size, supply: Supply) -> List<Text> {
  slots = List.filled_by(stages, k => if supply == :kanban { "slots {k}" } else { "" })
  var transitions = List<Text>()
  if supply != :closed { transitions.push("{slots[0]} -> queue 0") }
  for k in 0..stages {
    transitions.push("queue {k} + idle {k} -> busy {k} + {slots[k]}")
    transitions.push(
      if k + 1 < stages {
        "busy {k} + {slots[k + 1]} -> idle {k} + queue {k + 1}"
      } else {
        "busy {k} -> idle {k}"
      }
    )
  }

  transitions
}

pub fn staff(stages: Size, idle: Count, slots: Count = 0, jobs: Count = 0) -> Marking<Text> {
  each_stage = List.filled_by(stages, k => "{idle} idle {k} + {slots} slots {k}")
  tokens("{jobs} queue 0 + {each_stage.join(" + ")}")
}

// A job needs one of a stage's cards to enter it, and is counted when it's done.
pub fn card_line(stages: Size) -> List<Text> {
  var transitions: List<Text> = ["card 0 -> stage 0"]
  for k in 0..stages - 1 {
    transitions.push("stage {k} + card {k + 1} -> stage {k + 1} + card {k}")
  }

  transitions + ["stage {stages - 1} -> card {stages - 1} + done"]
}

pub fn cards(stages: Size) -> Marking<Text> { tokens(for_each(stages, k => "3 card {k}")) }

// An open line whose finished jobs go to one more queue.
pub fn delivering_line(stages: Size) -> List<Text> {
  line(stages, :open)[..2 * stages] + ["busy {stages - 1} -> idle {stages - 1} + queue {stages}"]
}

pub fn ring(places: Size) -> List<Text> {
  List.filled_by(places, k => "p{k} -> p{(k + 1) % places}")
}

pub fn ring_of_forks(forks: Size) -> List<Text> {
  var transitions = List<Text>()
  for k in 0..forks {
    transitions.push("p{k} -> l{k} + r{k}")
    transitions.push("l{k} + r{k} -> p{(k + 1) % forks}")
  }

  transitions
}

pub fn part(level: Int, i: Int) -> Text { "part {level} {i.zero_pad(2)}" }

// Each part is made of three from the level below. Those of level 0 are the raw materials.
pub fn parts(width: Size, levels: [Int] = [1, 2, 3, 4]) -> List<Text> {
  levels.flat_map(level => List.filled_by(width, i => {
    inputs = [0, 1, 3].map(step => part(level - 1, (i + step) % width))
    "{inputs.join(" + ")} -> {part(level, i)}"
  }))
}

pub fn materials(width: Size, count: Count) -> Marking<Text> {
  tokens(for_each(width, i => "{count} {part(0, i)}"))
}

pub fn philosophers(count: Size) -> List<Text> {
  var transitions = List<Text>()
  for k in 0..count {
    (left, right) = ("fork {k}", "fork {(k + 1) % count}")
    transitions.push("thinks {k} + {left} -> waits {k}")
    transitions.push("waits {k} + {right} -> eats {k}")
    transitions.push("eats {k} -> thinks {k} + {left} + {right}")
  }

  transitions
}

pub fn laid_table(count: Size) -> Marking<Text> {
  tokens(for_each(count, k => "thinks {k} + fork {k}"))
}

// Joins the terms for each number below a count.
pub fn for_each(count: Size, term: fn(Int) -> Text) -> Text {
  List.filled_by(count, k => term(k)).join(" + ")
}
