import big { Integer }
import petri { Count, Marking, Net }
import random
import ./helpers/budgets { billion }
import ./helpers/matrices { Matrix, Sample, dot }
import ./helpers/cones
import ./helpers/nets { net, staff, tokens, written }
import ./helpers/samples { Actions, Tokens }

// Each place and its ceiling, in the net's order.
fn ceilings_of(transitions: [Text], start: Marking<Text>) -> Text {
  made = net(transitions)
  ceilings = made.ceilings(start, billion)
  answers = made.places().map(place => {
    found = ceilings.ceiling(place) catch :overflow(named) { return "{named} overflows" }
    if found is some(ceiling) { "{place} {ceiling.count}" } else { "{place} none" }
  })

  answers.join(", ")
}

test "methane's ceilings are its atoms', and one is never reached" {
  start = tokens("3 CH4 + 5 O2")
  expect ceilings_of(nets.methane, start) == "CH4 3, O2 5, CO2 3, H2O 6, CO 3, H2 6"
  expect net(nets.methane).analyze(start, billion).bound("CO") == :at_most(2)
}

test "the print shop's workers have a ceiling, and its queue has none" {
  ceilings = net(nets.print_shop).ceilings(tokens("2 idle"), billion)
  expect ceilings.ceiling(each("idle", "busy")) is some(ceiling)
    and ceiling.count == 2
    and written(ceiling.reason) == "idle + busy"
  expect ceilings.ceiling("queue") is none
  expect ceilings.ceiling("queu") fails :unknown_place("queu")
}

test "a budget of 0 or less has run out, but an unknown place is refused first" {
  (shop, budget) = (net(nets.print_shop), each(0, -1, Int.min_value()))
  expect shop.ceilings(tokens("2 idle"), budget) fails :out_of_budget(budget)
  expect net([]).ceilings(tokens(""), budget) fails :out_of_budget(budget)
  expect shop.ceilings(tokens("2 idle + queu"), budget) fails :unknown_place("queu")
}

test "jobs that only leave give their queues a ceiling" {
  expect ceilings_of(nets.line(3, :closed), staff(3, idle: 2, jobs: 1000))
    == List.filled_by(3, k => "queue {k} 1000, idle {k} 2, busy {k} 2").join(", ")
}

test "a kanban queue's ceiling is its slots" {
  ceilings = net(nets.line(20, :kanban)).ceilings(staff(20, idle: 2, slots: 5), billion)
  for k in 0..20 { expect ceilings.ceiling("queue {k}")?.count == 5 }
}

test "a complex is limited by its enzyme, which is scarcer than its substrate" {
  expect ceilings_of(nets.enzymes(), tokens("1000 K + 100 E + 100 F"))
    == "K 1000, E 100, KE 100, Kp 1000, KpE 100, Kpp 1000, F 100, KppF 100, KpF 100"
}

test "a ceiling is rounded down, and counts transitions that can't fire" {
  expect ceilings_of(nets.threshold, tokens("5 a")) == "a 5, b 2, c none, key 0, d 5"
  expect ceilings_of(nets.threshold, tokens("6 a")) == "a 6, b 3, c none, key 0, d 6"
}

test "a net with too many pools to list still has ceilings" {
  forks = net(nets.ring_of_forks(40))
  ceilings = forks.ceilings(tokens("7 p0"), 10_000_000)
  for place in forks.places() { expect ceilings.ceiling(place)?.count == 7 }
}

test "a tangle with no tokens, where every choice of pivot is a tie, still has ceilings" {
  set_time_limit(120s)
  var rng = random.new(1), made = Net<Int, Int>.new()
  for at in 0..50 {
    arcs = List.filled_by(6, _ => (Int(rng.below(50)), Count(1 + rng.below(3))))
    made.add_transition(at, arcs[..3], arcs[3..])
  }

  expect made.ceilings(Marking<Int>.new(), billion) succeeds
}

test "a ceiling or a reason that's too large leaves the other places their answers" {
  expect ceilings_of(["a -> 4 b"], tokens("{1 << 62} a")) == "a {1 << 62}, b overflows"
  expect ceilings_of(["a -> b"], tokens("{Int.max_value() - 1} a + b"))
    == "a {Int.max_value() - 1}, b {Int.max_value()}"
  expect ceilings_of(["a -> {1 << 62} b", "b -> 4 c"], tokens("")) == "a 0, b 0, c overflows"
}

test "a place doesn't inherit a reason that's too large from an earlier one" {
  expect ceilings_of(["0 d + c -> d", "b -> 4 c", "a -> {1 << 62} b"], tokens("a"))
    == "d overflows, c overflows, b {1 << 62}, a 1"
}

// The totals that all others are sums of. If each transition also leaves a token in a place of its
// own, to stand for what it takes from a total, then they're the pools.
fn simplest_totals(sample: Sample, places: Size) -> Matrix {
  steps = sample.changes.size
  changes = List.filled_by(steps, at => sample.changes[at] + cones.unit(steps, at))
  cones.pools(changes, places + steps).map(total => copy total[..places])
}

fn limit_from(total: [Integer], start: [Int], place: Int) -> Integer? {
  dot(total, matrices.exact(start)).div_rem_floor(total[place])?.quotient
}

type Outcome = has_ceiling | has_none | overflowed

fn check_random(edit rng: random.Rng, is_heavy: Bool) -> List<Outcome> {
  places = Size(1 + rng.below(5))
  sample = cones.draw(edit rng, places, Size(rng.below(5)), is_heavy)
  start = List.filled_by(
    places,
    _ => Int(rng.below(2) * rng.below(if is_heavy { Int.max_value() } else { 20 })),
  )
  totals = simplest_totals(sample, places)
  ceilings = sample.net.ceilings(samples.marking_of(start), billion)
  List.filled_by(places, place => {
    var limits = totals.filter_map(total => limit_from(total, start, place))
    limits.sort_with((a, b) => a.compare(b) < 0)
    least = limits.first() else {
      expect ceilings.ceiling(place) is none
      return Outcome.has_none
    }

    found = ceilings.ceiling(place) catch e {
      expect e == :overflow(place)
      best = totals.filter(total => limit_from(total, start, place) == least)
      expect least.to_int() is none
        or best.any(total => total.any(weight => weight.to_int() is none))
      return Outcome.overflowed
    }

    ceiling = found else panic("a total counts the place")
    reason = matrices.weights_of(ceiling.reason, places)
    expect least.to_int() == ceiling.count and limit_from(reason, start, place) == least
    expect sample.changes.all(change => dot(reason, change).sign() <= 0)
    expect ceiling.reason.weights.keys().is_sorted()
    expect ceiling.reason.weights.all((_, weight) => weight > 0)
    Outcome.has_ceiling
  })
}

test "each ceiling is the least that any total gives" (seed: u64, is_heavy: Bool) {
  var rng = random.new(seed)
  _ = check_random(edit rng, is_heavy)
}

test "such places often have a ceiling, often have none, and often overflow" {
  var rng = random.new(1), outcomes = List<Outcome>()
  for at in 0..200 { outcomes += check_random(edit rng, at % 2 == 0) }
  for wanted in Outcome.all { expect outcomes.count(outcome => outcome == wanted) >= 25 }
}

test "no place's bound is above its ceiling" (actions: Actions, counts: Tokens) {
  (made, start) = (samples.net_of(actions), samples.marking_of(samples.state_of(counts)))
  (analysis, ceilings) = (made.analyze(start, billion), made.ceilings(start, billion))
  for place in made.places() {
    ceiling = ceilings.ceiling(place) else continue
    expect analysis.bound(place) is :at_most(most) and most <= ceiling.count
  }
}
