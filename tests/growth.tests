import petri { Marking, Net }
import random
import ./helpers/budgets { billion, least_budget }
import ./helpers/nets { capped, net, staff, tokens }
import ./helpers/samples { Actions, Capacities, Tokens }

fn queues(count: Size) -> List<Text> { List.filled_by(count, k => "queue {k}") }

test "the print shop's queue grows" {
  expect net(nets.print_shop).growing_places(tokens("2 idle"), billion) == ["queue"]
}

test "a budget of 0 or less has run out, but an unknown place is refused first" {
  (shop, given) = (net(nets.print_shop), each(0, -1, Int.min_value()))
  expect shop.growing_places(tokens("2 idle"), given) fails :out_of_budget(given)
  expect net([]).growing_places(tokens(""), given) fails :out_of_budget(given)
  expect shop.growing_places(tokens("2 idle + queu"), given) fails :unknown_place("queu")
}

test "nothing grows if every place has a ceiling" {
  for (transitions, start) in [
    (nets.line(3, :closed), staff(3, idle: 2, jobs: 1000)),
    (nets.line(20, :kanban), staff(20, idle: 2, slots: 5)),
    (nets.enzymes(), tokens("1000 K + 100 E + 100 F")),
  ] {
    expect net(transitions).growing_places(start, billion).is_empty()
  }
}

test "a ceiling that's too large to report still settles its place" {
  expect net(["a -> 4 b"]).growing_places(tokens("{1 << 62} a"), billion).is_empty()
}

test "every queue of an open line grows" {
  expect net(nets.line(15, :open)).growing_places(staff(15, idle: 3), billion) == queues(15)
}

test "jobs pile up at the end of a long kanban line" {
  line = nets.line(20, :kanban) + ["busy 19 -> idle 19 + done"]
  made = net(each(line, line.reversed()))
  expect made.growing_places(staff(20, idle: 2, slots: 5), billion) == ["done"]
}

test "a place with no ceiling may or may not grow" {
  expect net(nets.threshold).growing_places(tokens("5 a"), billion).is_empty()
  expect net(nets.threshold).growing_places(tokens("6 a"), billion) == ["c"]
}

test "it doesn't matter that there are too many pools to list" {
  expect net(nets.ring_of_forks(40)).growing_places(tokens("p0"), 30_000_000).is_empty()
}

test "a count that's too large only matters while some place is unsettled" {
  (flood, start) = ("a -> {1 << 62} b", tokens("a + {1 << 62} b"))
  expect net(["-> queue", flood]).growing_places(start, billion) == ["queue"]
  expect net(["key -> key + queue", flood]).growing_places(start, billion).is_empty()
  expect net(["2 a -> 2 a + queue", flood]).growing_places(start, billion) fails :overflow("b")
}

fn check_against_analysis<Place: Key + Copy + Owned + Shown>(
  made: Net<Place, Int>,
  start: Marking<Place>,
) {
  least = least_budget(made, start)
  expect made.growing_places(start, 3 * least) == made.analyze(start, least).unbounded_places()

  // Any other budget gives the same answer, unless it's too small to give one.
  smaller = budgets.budgets_up_to(3 * least, first: 1, step: 1 + least / 4)
  _ = budgets.check_rising(:growth, made, start, smaller + [3 * least + 1, Int.max_value()])
}

test "it gives the analysis's answer, on three times its budget" (
  actions: Actions,
  counts: Tokens,
) {
  check_against_analysis(samples.net_of(actions), samples.marking_of(samples.state_of(counts)))
}

test "it does so on busier nets, and on one with nothing in it" {
  var rng = random.new(1)
  for _ in 0..200 {
    start = samples.marking_of(List.filled_by(samples.place_count, _ => Int(rng.below(4))))
    check_against_analysis(samples.net_of(samples.busy_actions(edit rng)), start)
  }

  check_against_analysis(Net<Int, Int>.new(), Marking<Int>.new())
}

test "it does so where the ceilings cost more than the analysis" {
  forks = net(nets.ring_of_forks(20) + ["p0 -> p0 + laps"])
  check_against_analysis(forks, tokens(each("", "p0")))
}

test "a large budget isn't spent on a dive that leads nowhere" {
  endless = net(["idle -> busy", "busy -> idle + a", "a -> b"])
  check_against_analysis(endless, tokens("idle + {1 << 60} a"))
}

test "a place with a capacity doesn't grow, however large that is" {
  capacity = "{each(2, Int.max_value())} queue"
  expect capped(nets.print_shop, capacity).growing_places(tokens("2 idle"), billion).is_empty()
  counting = capped(nets.print_shop + ["busy -> idle + done"], capacity)
  expect counting.growing_places(tokens("2 idle"), billion) == ["done"]
}

test "nor does a place that a capacity holds back" {
  capacity = "{each(0, 7, Int.max_value())} stock"
  made = capped(["-> 3 stock + bill"], capacity)
  expect made.growing_places(tokens(each("", "9 stock")), billion).is_empty()
}

test "a capacity settles its place with no search" {
  shelves = List.filled_by(5000, k => "shelf {k}")
  made = capped(shelves.map(shelf => "-> {shelf}"), shelves.join(" + "))
  expect made.growing_places(tokens(""), 1).is_empty()
}

test "with capacities, it gives the analysis's answer on three times its budget" (
  actions: Actions,
  capacities: Capacities,
  counts: Tokens,
) {
  made = samples.capped(samples.net_of(actions), samples.caps_of(capacities))
  check_against_analysis(made, samples.marking_of(samples.state_of(counts)))
}

test "it does so on busier nets with capacities" {
  var rng = random.new(1)
  for _ in 0..200 {
    actions = samples.busy_actions(edit rng)
    made = samples.capped(samples.net_of(actions), samples.random_caps(edit rng))
    start = samples.marking_of(List.filled_by(samples.place_count, _ => Int(rng.below(6))))
    check_against_analysis(made, start)
  }
}
