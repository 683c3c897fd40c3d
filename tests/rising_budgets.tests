// A call that answers on some budget gives the same answer on every larger one.

import petri { Count, Marking, Net }
import random
import ./helpers/budgets { Call, answer, billion, budgets_up_to, check_rising, least_budget }
import ./helpers/nets { tokens }
import ./helpers/samples { Actions, Tokens }

const place_count = 8

// Most of these nets have too many states to search, so the growth check needs each of its ways.
fn draw(edit rng: random.Rng) -> (Net<Int, Int>, Marking<Int>) {
  var net = Net<Int, Int>.new(), start = Marking<Int>.new()
  for place in 0..place_count {
    net.add_place(place)
    start.set(place, 100 * min(rng.below(4), 1))
  }

  for at in 0..4 + rng.below(4) {
    weights = [1 + rng.below(2), rng.below(2), 1 + rng.below(2), rng.below(2)]
    arcs = weights.map(weight => (Int(rng.below(place_count)), Count(weight)))
    net.add_transition(at, arcs[..2], arcs[2..])
  }

  if rng.below(4) == 0 { net.set_capacity(rng.below(place_count), rng.below(5)) }
  (net, start)
}

// Raises the budget in small steps, to four times the first that's enough. Returns whether any was.
fn check_drawn(call: Call, seed: u64) -> Bool {
  var rng = random.new(seed), steps = List<Int>(), next = 1
  (net, start) = draw(edit rng)
  while next <= 4 * 300_000 {
    steps.push(next)
    next += 1 + next / 12
  }

  first = steps.first_where(
    budget => budget <= 300_000 and answer(call, net, start, budget) is not none
  ) else return false
  check_rising(call, net, start, steps.filter(budget => first <= budget <= 4 * first)) is not none
}

test "more budget never loses or changes an answer" (call: Call, seed: u64) {
  _ = check_drawn(call, seed)
}

test "that holds of many growth checks, most of which are answered" {
  set_time_limit(120s)
  expect List.filled_by(500, seed => check_drawn(:growth, u64(seed))).count(was => was) >= 400
}

test "more budget never loses an answer, and less never gains one" (
  actions: Actions,
  counts: Tokens,
  difference: u16,
) {
  (net, start) = (samples.net_of(actions), samples.marking_of(samples.state_of(counts)))
  least = least_budget(net, start)
  around = [least - 1 - difference % least, least, least + difference, billion]
  expect check_rising(:analysis, net, start, around) == least
}

test "a small budget gives the same answer or none" (actions: Actions, counts: Tokens, budget: u8) {
  (net, start) = (samples.net_of(actions), samples.marking_of(samples.state_of(counts)))
  expect check_rising(:analysis, net, start, [budget, billion]) is not none
}

test "every budget gives all of methane's pools and ceilings, or none" {
  (net, start) = (nets.net(nets.methane), tokens("3 CH4 + 5 O2"))
  steps = budgets_up_to(300_000, first: 1, step: 997)
  expect check_rising(each(Call.pools, :ceilings), net, start, steps) is not none
}

test "a net of three places is answered on every budget from the first that's enough" {
  (net, start) = each(
    (nets.net(["2 a -> c + d", "c -> a"]), tokens("100 c")),
    (nets.net(["b -> 2 a", "2 a + b -> c"], declared_first: ["a", "b"]), tokens("100 a + 100 b")),
  )

  expect net.growing_places(start, 300_000).is_empty()
  _ = check_rising(:growth, net, start, budgets_up_to(300_000, first: 100, step: 100))
}
