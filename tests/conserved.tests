import petri { Marking, Net, Overflow, Quantity, QueryError, TotalOverflow }
import ./helpers/matrices { exact, rank }
import ./helpers/nets { print_shop }
import ./helpers/samples { Actions, Tokens }

fn quantity(weights: [(Text, Int)]) -> Quantity<Text> {
  Quantity { weights: Map.of_pairs(weights) }
}

fn burning() -> Net<Text, Int> { nets.net(["2 H2 + O2 -> 2 H2O"]) }

test "burning hydrogen conserves atoms, but not molecules" {
  hydrogen = quantity([("H2", 2), ("H2O", 2)])
  expect burning().conserves(hydrogen) and burning().conserves(quantity([("O2", 2), ("H2O", 1)]))
  expect not burning().conserves(quantity([("H2", 1), ("O2", 1), ("H2O", 1)]))
  expect hydrogen.total(Marking<Text>.of([("H2", 3), ("O2", 9), ("H2O", 1)])) == 8
}

// This only compiles if a total is refused with the same type of failure as `bound` gives.
fn conserves(net: Net<Text, Int>, weights: [(Text, Int)]) -> Bool fails QueryError<Text> {
  net.conserves(quantity(weights))
}

test "a total of places that the net doesn't have is refused" {
  expect conserves(burning(), [("Ar", 1)]) fails :unknown_place("Ar")
}

test "a misspelled queue can't pass for one that never piles up" {
  shop = nets.net(print_shop)
  expect conserves(shop, [("idle", 1), ("busy", 1), ("queu", 1)]) fails :unknown_place("queu")
  expect not conserves(shop, [("idle", 1), ("busy", 1), ("queue", 1)])
  expect conserves(shop, [("idle", 1), ("busy", 1)])
}

test "a refused total's message names the place" {
  answer = ("{conserves(nets.net(print_shop), [("idle", 1), ("busy", 1), ("queu", 1)])}") catch e {
    "{e}"
  }

  expect answer == "the net doesn't have the place queu"
}

test "an unknown place is refused even if the rest of the total isn't conserved" {
  expect conserves(nets.net(print_shop), [("idle", 1), ("bussy", 1)]) fails :unknown_place("bussy")
}

test "a refusal names the first unknown place that has a weight" {
  shop = nets.net(print_shop)
  expect conserves(shop, [("idle", 1), ("zed", -1), ("abe", 2)]) fails :unknown_place("zed")
  expect conserves(shop, [("idle", 1), ("zed", 0), ("abe", 2)]) fails :unknown_place("abe")
}

test "a weight of 0 is no weight" {
  expect conserves(nets.net(print_shop), [("idle", 1), ("busy", 1), ("queu", 0)])
  expect conserves(nets.net(print_shop), [])
}

test "a place with no arcs is accepted once the net has it" {
  expect conserves(nets.net(print_shop), [("spare", 1)]) fails :unknown_place("spare")

  var by_name = nets.net(print_shop), by_arc = nets.net(print_shop)
  by_name.add_place("spare")
  by_arc.add_transition(3, [("spare", 0)], [])
  expect conserves(by_name, [("spare", 1)]) and conserves(by_arc, [("spare", 1)])
}

test "a total that a net refuses still has a value in a marking" {
  misspelled: List<(Text, Int)> = [("idle", 1), ("queu", 5)]
  expect conserves(nets.net(print_shop), misspelled) fails :unknown_place("queu")
  expect quantity(misspelled).total(Marking<Text>.of([("idle", 2), ("queu", 3)])) == 17
}

test "a total overflows only if the final sum is too large" {
  most = Int.max_value()
  flask = Marking<Text>.of([("a", most), ("b", most), ("c", 1)])
  expect quantity([("a", most), ("b", -most), ("c", 5)]).total(flask) == 5
  expect quantity([("a", -1), ("c", -1)]).total(flask) == Int.min_value()
  expect quantity([("a", 1), ("c", 1)]).total(flask) fails TotalOverflow {}
  expect quantity([("a", -1), ("c", -2)]).total(flask) fails TotalOverflow {}
}

test "totals that only agree in their low 64 bits aren't conserved" {
  var net = Net<Text, Text>.new()
  net.add_transition("vanish", [("a", 1 << 32)], [])
  expect not net.conserves(quantity([("a", 1 << 32)]))
}

test "an enzyme reaction conserves the enzyme and the substrate" {
  var net = Net<Text, Text>.new()
  net.add_transition("bind", [("E", 1), ("S", 1)], [("ES", 1)])
  net.add_transition("unbind", [("ES", 1)], [("E", 1), ("S", 1)])
  net.add_transition("convert", [("ES", 1)], [("E", 1), ("P", 1)])
  found = net.conserved_quantities()
  expect found == [quantity([("E", 1), ("ES", 1)]), quantity([("S", 1), ("ES", 1), ("P", 1)])]
  expect found[1].weights.keys() == ["S", "ES", "P"]
}

test "a difference can be conserved when no sum is, and so is a place with no arcs" {
  var net = Net<Text, Text>.new()
  expect net.conserved_quantities().is_empty()
  net.add_transition("make", [], [("left", 4), ("right", 6)])
  net.add_place("spare")
  expect net.conserved_quantities()
    == [quantity([("left", -3), ("right", 2)]), quantity([("spare", 1)])]
}

// A token in each place is worth two in the next.
fn halving_chain(links: Int) -> Net<Int, Int> {
  var net = Net<Int, Int>.new()
  for at in 0..links { net.add_transition(at, [(at, 1)], [(at + 1, 2)]) }
  net
}

test "a weight that's too large is reported" {
  expect halving_chain(62).conserved_quantities().map(each => each.weight(0)) == [1 << 62]
  expect halving_chain(63).conserved_quantities() fails Overflow { place: 0 }
}

test "an overflow is reported even if a basis that counts more places would fit" {
  // The square of this is just beyond an Int, but half of that isn't.
  large = 3_100_000_000
  var net = Net<Text, Text>.new()
  net.add_transition("open", [("crate", 1)], [("box", large), ("lid", 1)])
  net.add_transition("unpack", [("box", 1)], [("pin", large)])
  half = large / 2 * large
  expect net.conserves(quantity([("crate", half), ("lid", -half), ("box", large), ("pin", 1)]))
  expect net.conserved_quantities() fails Overflow { place: "crate" }
}

test "an overflow is reported even if a basis that's just as simple has small weights" {
  var net = Net<Text, Text>.new()
  for at in 0..7 {
    net.add_transition("open {at}", [("box {at}", 1)], [("box {at + 1}", 1000), ("lid {at}", 1)])
  }

  // These are a basis: there are 15 places and 7 transitions, and each has a box of its own.
  for at in 0..=7 {
    weights = [("box {at}", 1), ("lid {at}", 1), ("lid {at - 1}", -1000)]
    expect net.conserves(quantity(weights.filter(((place, _)) => net.has_place(place))))
  }

  expect net.conserved_quantities() fails Overflow { place: "box 0" }
}

test "large numbers on the way to a small answer aren't an overflow" {
  var net = halving_chain(200)
  net.add_transition(200, [(200, 1)], [])
  net.add_transition(201, [(-1, 1)], [(-2, 1)])
  expect net.conserved_quantities() == [Quantity { weights: Map.of_pairs([(-1, 1), (-2, 1)]) }]
}

test "the quantities are independent, and none is missing" (actions: Actions) {
  width = samples.place_count
  changes = actions
    .filter_map(action => samples.after(List.filled(width, 10), action))
    .map(state => exact(state.map(count => count - 10)))
  found = samples.net_of(actions).conserved_quantities()
  rows = found.map(each => List.filled_by(width, place => each.weight(place)))
  expect rank(rows.map(exact), width) == found.size and found.size == width - rank(changes, width)
  for row in rows { expect row[0].gcd(row[1]).gcd(row[2]).gcd(row[3]) == 1 }
}

test "each quantity keeps its value as the model fires" (
  actions: Actions,
  tokens: Tokens,
  picks: List<u8>,
) {
  if actions.is_empty() { return }
  found = samples.net_of(actions).conserved_quantities()
  var state = samples.state_of(tokens)
  totals = found.map(each => each.total(samples.marking_of(state)))
  for pick in picks {
    state = samples.after(state, actions[Int(pick) % actions.size]) else continue
    expect found.map(each => each.weights.map((place, weight) => weight * state[place]).sum())
      == totals
  }
}
