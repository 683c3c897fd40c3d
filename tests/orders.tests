// An editor enters a net in whatever order it was drawn or saved. That mustn't cost it an answer.

import petri { Marking, Net }
import random
import ./helpers/budgets { billion }
import ./helpers/nets { Order, entered, for_each, net, part, tokens }
import ./helpers/samples { Actions, Capacities, Tokens }

fn check_pools_of_parts(made: Net<Text, Int>, width: Size) {
  pools = made.pools(billion)
  expect pools.size == width
  for i in 0..width {
    pool = pools.first_where(each => each.weight(part(0, i)) == 1) else panic("it has a pool")
    sums = List.filled_by(5, level => List.filled_by(width, j => pool.weight(part(level, j))).sum())
    expect sums == [1, 3, 9, 27, 81]
    expect pool.weights.keys() == made.places().filter(place => pool.weight(place) > 0)
    if width == 20 and i == 0 { expect pool.weight(part(4, 16)) == 13 }
  }
}

test "a parts list has a pool for each raw material, in every order" {
  width = each(20, 22)
  check_pools_of_parts(entered(nets.parts(width), each(Order.all), each(1, 2, 3)), width)
}

test "it has them when it's entered from the finished products down" {
  width = each(20, 22)
  check_pools_of_parts(net(nets.parts(width, levels: [4, 3, 2, 1])), width)
}

// Draws the recipes of a parts list, in which each part is made of a few from the level below.
fn draw_recipes(edit rng: random.Rng, width: Size) -> Map<Text, List<Text>> {
  var recipes = Map<Text, List<Text>>()
  for level in 1..=4 {
    for i in 0..width {
      recipes[part(level, i)] =
        List.filled_by(2 + rng.below(3), _ => part(level - 1, rng.below(width)))
    }
  }

  recipes
}

// How many of a raw material go into each part that has any.
fn contents(recipes: Map<Text, List<Text>>, material: Text) -> Map<Text, Int> {
  var found = Map.of_pairs([(material, 1)])
  for made, inputs in recipes {
    count = inputs.sum(input => found.get(input) else 0)
    if count > 0 { found[made] = count }
  }

  found
}

test "any parts list's pools are cheap in any order, whether it's built up or taken apart" (
  seed: u64,
  order: Order,
  is_taken_apart: Bool,
) {
  var rng = random.new(seed)
  width = Size(20 + rng.below(20))
  recipes = draw_recipes(edit rng, width)
  transitions = recipes.map((made, inputs) => {
    if is_taken_apart { "{made} -> {inputs.join(" + ")}" } else { "{inputs.join(" + ")} -> {made}" }
  })

  made = entered(transitions, order, seed)
  materials = made.places().filter(place => not recipes.has(place))
  pools = made.pools(3_000_000).map(pool => pool.weights)
  expect pools.size == materials.size
  for material in materials { expect pools.has(contents(recipes, material)) }
}

test "each of the philosophers' ceilings is 1, and nothing grows, in every order" {
  set_time_limit(120s)
  made = entered(nets.philosophers(500), each(Order.all), each(1, 2))
  ceilings = made.ceilings(nets.laid_table(500), billion)
  for place in made.places() { expect ceilings.ceiling(place)?.count == 1 }
  expect made.growing_places(nets.laid_table(500), billion).is_empty()
}

fn check_ceilings_of_parts(made: Net<Text, Int>, width: Size) {
  ceilings = made.ceilings(nets.materials(width, 100), billion)
  for level, expected in [100, 100, 50, 16, 7] {
    for i in 0..width { expect ceilings.ceiling(part(level, i))?.count == expected }
  }

  expect made.growing_places(nets.materials(width, 100), billion).is_empty()
}

test "a parts list has the same limits in every order" {
  set_time_limit(120s)
  width = each(20, 30)
  check_ceilings_of_parts(entered(nets.parts(width), each(Order.all), each(1, 2, 3)), width)
}

test "it has them when the finished products are declared first" {
  width = each(20, 30)
  places = [4, 3, 2, 1, 0].flat_map(level => List.filled_by(width, i => part(level, i)))
  check_ceilings_of_parts(net(nets.parts(width), places), width)
}

type Shape = ring | forks | philosophers | parts | line

// Draws a net of some shape and a start, in which every place has a ceiling.
fn draw_with_ceilings(edit rng: random.Rng, shape: Shape) -> (List<Text>, Marking<Text>) {
  size = Size(12 + rng.below(8))
  match shape {
    :ring =>
      (nets.ring(8 * size), tokens(for_each(1 + rng.below(8 * size), k => "{rng.below(3)} p{k}")))
    :forks => (nets.ring_of_forks(4 * size), tokens("7 p{rng.below(4 * size)}"))
    :philosophers => (nets.philosophers(6 * size), nets.laid_table(6 * size))
    :parts => (nets.parts(size), tokens(for_each(size, i => "{50 + rng.below(50)} {part(0, i)}")))
    :line => (nets.line(4 * size, :kanban), nets.staff(4 * size, idle: 2, slots: 5))
  }
}

test "a net's ceilings are the same, and cheap, in any order" (
  seed: u64,
  shape: Shape,
  order: Order,
) {
  set_time_limit(120s)
  var rng = random.new(seed)
  (transitions, start) = draw_with_ceilings(edit rng, shape)
  (usual, made) = (net(transitions), entered(transitions, order, seed))
  (expected, found) = (usual.ceilings(start, 60_000_000), made.ceilings(start, 60_000_000))
  for place in made.places() {
    expect found.ceiling(place) is some(ceiling) and ceiling.count == expected.ceiling(place)?.count
  }
}

test "only a kanban line's finished jobs grow, in every order" {
  made = entered(nets.card_line(100), each(Order.all), each(1, 2, 3))
  expect made.growing_places(nets.cards(100), billion) == ["done"]
}

test "only the queue with no capacity grows on an open line, in every order" {
  line = entered(nets.delivering_line(40), each(Order.all), each(1, 2, 3))
  made = nets.with_capacities(line, for_each(40, k => "5 queue {k}"))
  expect made.growing_places(nets.staff(40, idle: 1), billion) == ["queue 40"]
}

type Works = cards | cards_with_rework | capacities | laps

// Draws a net with jobs anywhere in it, in which only "done" grows, and only by a long run.
fn draw_works(edit rng: random.Rng, works: Works, order: Order) -> (Net<Text, Int>, Marking<Text>) {
  size = Size(30 + rng.below(20))
  last = size - 1
  transitions = match works {
    :cards => nets.card_line(size)
    :cards_with_rework => nets.card_line(size)
      + List.filled_by(last, k => "stage {k + 1} + card {k} -> stage {k} + card {k + 1}")
    :capacities => nets.line(size, :open)[..2 * size] + ["busy {last} -> idle {last} + done"]
    :laps => nets.ring_of_forks(size)[..2 * size - 1] + ["l{last} + r{last} -> p0 + done"]
  }

  jobs = List.filled_by(size, _ => rng.below(2) * rng.below(4))
  start = for_each(size, k => match works {
    :cards | :cards_with_rework => "{jobs[k]} stage {k} + {3 - jobs[k]} card {k}"
    :capacities => "{jobs[k]} queue {k} + idle {k}"
    :laps => "{if k == 0 { 1000 } else { jobs[k] }} p{k}"
  })

  capacities = if works == :capacities { for_each(size, k => "5 queue {k}") } else { "" }
  made = entered(transitions, order, u64(rng.below(1000)))
  (nets.with_capacities(made, capacities), tokens(start))
}

test "growth at the end of a long run is cheap to find, in any order and from any start" (
  seed: u64,
  works: Works,
  order: Order,
) {
  set_time_limit(120s)
  var rng = random.new(seed)
  (made, start) = draw_works(edit rng, works, order)
  expect made.growing_places(start, 100_000_000) == ["done"]
}

test "a billion units are enough for README.md's lines, in every order" {
  set_time_limit(120s)
  order = each(Order.all)
  expect entered(nets.card_line(300), order, 1).growing_places(nets.cards(300), billion) == ["done"]
  open = entered(nets.line(40, :open), order, 1)
  expect open.growing_places(nets.staff(40, idle: 3), billion)
    == open.places().filter(place => place.starts_with("queue"))
}

test "they're enough for its ring's ceilings, with the places sorted by name" {
  set_time_limit(120s)
  ring = entered(nets.ring(1000), :places_sorted, 1)
  ceilings = ring.ceilings(tokens("7 p0"), billion)
  for place in ring.places() { expect ceilings.ceiling(place)?.count == 7 }
}

test "two orders of any net give the same pools, ceilings and growing places" (
  actions: Actions,
  capacities: Capacities,
  counts: Tokens,
  seed: u64,
) {
  var rng = random.new(seed), shuffled = Net<Int, Int>.new()
  var places = samples.net_of([]).places(), transitions = actions.map(action => action.transition())
  rng.shuffle(edit places)
  rng.shuffle(edit transitions)
  for place in places { shuffled.add_place(place) }
  for at, each in transitions { shuffled.add_transition(at, each.inputs, each.outputs) }

  (caps, start) = (samples.caps_of(capacities), samples.marking_of(samples.state_of(counts)))
  (usual, other) = (samples.capped(samples.net_of(actions), caps), samples.capped(shuffled, caps))
  (pools, other_pools) = (usual.pools(billion), other.pools(billion))
  expect other_pools.size == pools.size and pools.all(pool => other_pools.has(pool))

  (ceilings, other_ceilings) = (usual.ceilings(start, billion), other.ceilings(start, billion))
  for place in places {
    expect other_ceilings.ceiling(place)?.count == ceilings.ceiling(place)?.count
  }

  growing = usual.growing_places(start, billion)
  expect other.growing_places(start, billion) == places.filter(place => growing.has(place))
}
