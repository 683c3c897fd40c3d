// A transition that can never fire is an ordinary mistake, and mustn't stop the growth check.

import random
import ./helpers/budgets { billion }
import ./helpers/nets { Order, entered, net }

const logging: List<Text> = ["key -> key + log"]

test "the philosophers' log only grows if there's a key" {
  made = net(nets.philosophers(30) + logging)
  var start = nets.laid_table(30)
  expect made.growing_places(start, 10_000_000).is_empty()

  // The ceilings still take account of the transition.
  ceilings = made.ceilings(start, billion)
  expect ceilings.ceiling("key")?.count == 0 and ceilings.ceiling("log") is none

  start.set("key", 1)
  expect made.growing_places(start, 10_000_000) == ["log"]
}

test "with no key, only a kanban line's finished jobs grow" {
  stages = each(10, 100)
  made = net(nets.card_line(stages) + logging)
  expect made.growing_places(nets.cards(stages), billion) == ["done"]
}

// Draws transitions that each need a token from some "key", and may have arcs at any other place.
// No key starts with a token, and only these transitions give one.
fn draw_dead(edit rng: random.Rng, places: [Text]) -> List<Text> {
  List.filled_by(1 + rng.below(6), _ => {
    sides = List.filled_by(2, _ => nets.for_each(rng.below(4), _ => match rng.below(3) {
      0 => "{1 + rng.below(3)} key {rng.below(3)}"
      1 => "{1 + rng.below(3)} log {rng.below(3)}"
      else => "{1 + rng.below(3)} {places[rng.below(places.size)]}"
    }))

    "key {rng.below(3)} + {sides[0]} -> {sides[1]}"
  })
}

test "transitions that wait for a token that never comes cost the growth check little" (
  seed: u64,
  order: Order,
  is_line: Bool,
) {
  var rng = random.new(seed)
  (live, start, expected) = if is_line {
    (nets.card_line(20), nets.cards(20), List.filled(1, Text("done")))
  } else {
    (nets.philosophers(30), nets.laid_table(30), List<Text>())
  }

  made = entered(live + draw_dead(edit rng, net(live).places()), order, seed)
  expect made.growing_places(start, 3_000_000) == expected
  expect net(live).growing_places(start, 3_000_000) == expected
}
