// Times the package on nets of several shapes. It needs about 6 GB of memory.

import petri { Marking, Net }
import random

const billion = 1_000_000_000

data Case { name: Text, net: Net<Text, Text>, start: Marking<Text> }

// One long path, on which no state covers another.
fn splitting(count: Int) -> Case {
  var net = Net<Text, Text>.new()
  net.add_transition("split", [("H2O", 2)], [("H2", 2), ("O2", 1)])
  Case { name: "splitting {count} molecules", net, start: Marking.of([("H2O", count)]) }
}

// Many states with few places.
fn ring(size: Int, count: Int) -> Case {
  var net = Net<Text, Text>.new()
  for at in 0..size {
    net.add_transition("{at}", [("{at}", 1)], [("{(at + 1) % size}", 1)])
  }

  Case { name: "{count} tokens in a ring of {size}", net, start: Marking.of([("0", count)]) }
}

// Many states with many places.
fn philosophers(count: Int) -> Case {
  var net = Net<Text, Text>.new(), start = Marking<Text>.new()
  for at in 0..count {
    (left, right) = ("fork {at}", "fork {(at + 1) % count}")
    net.add_transition("reach {at}", [("thinks {at}", 1), (left, 1)], [("waits {at}", 1)])
    net.add_transition("eat {at}", [("waits {at}", 1), (right, 1)], [("eats {at}", 1)])
    net.add_transition("rest {at}", [("eats {at}", 1)], [("thinks {at}", 1), (left, 1), (right, 1)])
    start.set("thinks {at}", 1)
    start.set(left, 1)
  }

  Case { name: "{count} philosophers", net, start }
}

// Every queue is unbounded, and each stage doubles the states, so a long one uses up any budget.
fn pipeline(stages: Int) -> Case {
  var net = Net<Text, Text>.new(), start = Marking<Text>.new()
  net.add_transition("submit", [], [("queue 0", 1)])
  for at in 0..stages {
    net.add_transition("start {at}", [("queue {at}", 1), ("idle {at}", 1)], [("busy {at}", 1)])
    net.add_transition("finish {at}", [("busy {at}", 1)], [("idle {at}", 1), ("queue {at + 1}", 1)])
    start.set("idle {at}", 1)
  }

  Case { name: "a pipeline of {stages}", net, start }
}

// Wide states that are cheap to find, since each goes at the top of the index. Of the nets that we
// know, this takes the most memory for its budget.
fn choice(options: Int) -> Case {
  var net = Net<Text, Text>.new()
  for at in reverse 0..options { net.add_place("{at}") }
  for at in 0..options {
    net.add_transition("{at}", [("undecided", 1)], [("{at}", 1)])
  }

  Case { name: "a choice of {options}", net, start: Marking.of([("undecided", 1)]) }
}

// Narrow states in no order, so that lookups miss the cache. This takes the most time for its
// budget.
fn scatter(ways: Int) -> Case {
  var net = Net<Text, Text>.new(), rng = random.new(1)
  whole = 1 << 60
  for at in 0..ways {
    share = rng.below(whole)
    net.add_transition("{at}", [("whole", 1)], [("left", share), ("right", whole - share)])
  }

  Case { name: "{ways} ways to share", net, start: Marking.of([("whole", 1)]) }
}

// No structure, so that elimination meets large numbers.
fn tangle(size: Int) -> Case {
  var net = Net<Text, Text>.new(), rng = random.new(1)
  for at in 0..size {
    arcs = List.filled_by(6, _ => ("{rng.below(size)}", petri.Count(1 + rng.below(3))))
    net.add_transition("{at}", arcs[..3], arcs[3..])
  }

  Case { name: "a tangle of {size}", net, start: Marking.new() }
}

// Each fork doubles the pools.
fn forks(count: Int) -> Case {
  var net = Net<Text, Text>.new()
  for at in 0..count {
    (left, right) = ("left {at}", "right {at}")
    net.add_transition("fork {at}", [("{at}", 1)], [(left, 1), (right, 1)])
    net.add_transition("join {at}", [(left, 1), (right, 1)], [("{(at + 1) % count}", 1)])
  }

  Case { name: "a ring of {count} forks", net, start: Marking.of([("0", 1000)]) }
}

// Each step makes the weights about a word longer, and they seldom have a common factor.
fn exchange(steps: Int) -> Case {
  var net = Net<Text, Text>.new(), rng = random.new(1)
  for at in 0..steps {
    (paid, got) = (1 + rng.below(1 << 62), 1 + rng.below(1 << 62))
    net.add_transition("{at}", [("{at}", paid)], [("{at + 1}", got)])
  }

  Case { name: "{steps} exchanges", net, start: Marking.of([("0", 1 << 62)]) }
}

// Many places with no arcs, each of which is a pool.
fn idle(count: Int) -> Case {
  var net = Net<Text, Text>.new(), start = Marking<Text>.new()
  for at in 0..count {
    net.add_place("{at}")
    start.set("{at}", 1)
  }

  Case { name: "{count} idle places", net, start }
}

fn time_call<Failure: Shown>(name: Str, call: fn() -> Text fails Failure) {
  began = Clock.monotonic()
  outcome = call() catch e { "{e}" }
  Console.print("{name}: {outcome} ({Clock.monotonic() - began})")
}

fn time_analysis(case: Case, budget: Int) {
  time_call(
    case.name,
    () => "{case.net.analyze(case.start, budget).unbounded_places().size} unbounded",
  )
}

fn time_quantities(case: Case) {
  time_call(case.name, () => "{case.net.conserved_quantities().size} conserved")
}

fn time_totals(case: Case) {
  time_call(case.name, () => "{case.net.pools(billion).size} pools")
  time_call(case.name, () => {
    _ = case.net.ceilings(case.start, billion)
    "ceilings"
  })

  time_call(case.name, () => "{case.net.growing_places(case.start, billion).size} growing")
}

fn main() {
  for case in [splitting(2_000_000), ring(5, 60), philosophers(13), pipeline(16), pipeline(100)] {
    time_analysis(case, 3 * billion)
  }

  for case in [choice(20_000), scatter(4_000_000)] { time_analysis(case, billion) }
  for case in [ring(5000, 1), philosophers(1000), tangle(300)] { time_quantities(case) }
  for case in [ring(3000, 1000), philosophers(1000), pipeline(40), forks(40), idle(2_000_000)] {
    time_totals(case)
  }

  for case in [tangle(50), tangle(300), exchange(3000), choice(20_000), scatter(1_000_000)] {
    time_totals(case)
  }
}
