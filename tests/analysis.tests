import petri { Marking, Net }
import ./helpers/budgets { million }

fn tokens(counts: [(Text, petri.Count)]) -> Marking<Text> { Marking.of(counts) }

fn pipeline() -> Net<Text, Text> {
  var net = Net<Text, Text>.new()
  net.add_transition("submit", [("client", 1)], [("client", 1), ("queue", 1)])
  net.add_transition("start", [("queue", 1), ("idle", 1)], [("busy", 1)])
  net.add_transition("finish", [("busy", 1)], [("idle", 1)])
  net
}

test "a queue that's fed freely is unbounded, and its workers aren't" {
  analysis = pipeline().analyze(tokens([("client", 1), ("idle", 2)]), million)
  expect analysis.unbounded_places() == ["queue"]
  expect analysis.bound("queue") == :unbounded and analysis.bound("busy") == :at_most(2)
  expect analysis.can_cover(tokens([("queue", Int.max_value()), ("busy", 2)]))
  expect not analysis.can_cover(tokens([("busy", 2), ("idle", 1)]))
}

test "a loop that can never start makes nothing unbounded" {
  analysis = pipeline().analyze(tokens([("queue", 5), ("idle", 1)]), million)
  expect analysis.unbounded_places().is_empty() and analysis.bound("client") == :at_most(0)
}

test "more tokens on another branch aren't growth" {
  var net = Net<Text, Text>.new()
  net.add_transition("small", [("ticket", 1)], [("prize", 1)])
  net.add_transition("large", [("ticket", 1)], [("prize", 2)])
  expect net.analyze(tokens([("ticket", 1)]), million).bound("prize") == :at_most(2)
}

test "places can each be unbounded, and yet never have tokens together" {
  var net = Net<Text, Text>.new()
  for side in ["left", "right"] {
    net.add_transition("choose {side}", [("start", 1)], [(side, 1)])
    net.add_transition("pump {side}", [(side, 1)], [(side, 2)])
  }

  analysis = net.analyze(tokens([("start", 1)]), million)
  expect analysis.unbounded_places() == ["left", "right"]
  expect not analysis.can_cover(tokens([("left", 1), ("right", 1)]))
}

test "a net with nothing in it covers the empty marking" {
  analysis = Net<Text, Text>.new().analyze(tokens([]), million)
  expect analysis.unbounded_places().is_empty() and analysis.can_cover(tokens([]))
}

test "a misspelled place is refused" {
  expect pipeline().analyze(tokens([("cilent", 1)]), million) fails :unknown_place("cilent")
  analysis = pipeline().analyze(tokens([("client", 1)]), million)
  expect analysis.bound("qeue") fails :unknown_place("qeue")
  expect analysis.can_cover(tokens([("qeue", 1)])) fails :unknown_place("qeue")
}

test "a search that's too long says that its budget ran out" {
  budget = each(Int.min_value(), 0, 1, 100_000)
  var net = Net<Text, Text>.new()
  net.add_transition("move", [("here", 1)], [("there", 1)])
  expect net.analyze(tokens([("here", 1 << 60)]), budget) fails :out_of_budget(budget)
}

test "a count that's too large is an overflow, and isn't called unbounded" {
  most = Int.max_value()
  var net = Net<Text, Text>.new()
  net.add_transition("once", [("fuse", 1)], [("pile", most)])
  expect net.analyze(tokens([("fuse", 1)]), million).bound("pile") == :at_most(most)
  expect net.analyze(tokens([("fuse", 1), ("pile", each(1, most))]), million) fails :overflow(
    "pile"
  )
}

test "a loop is seen to be unbounded even if its first pass overflows" {
  most = Int.max_value()
  var net = Net<Text, Text>.new()
  net.add_transition("pump", [], [("pile", most)])
  expect net.analyze(tokens([("pile", most)]), million).unbounded_places() == ["pile"]
}

// Comparing each state with all the others, or with all its ancestors, would take over 10^9 units.
test "the work on a long bounded search grows about as its states do" {
  var net = Net<Text, Text>.new()
  net.add_transition("split", [("H2O", 2)], [("H2", 2), ("O2", 1)])
  analysis = net.analyze(tokens([("H2O", 100_001)]), 20_000_000)
  expect analysis.bound("O2") == :at_most(50_000) and analysis.unbounded_places().is_empty()
}

data Room { floor: Int, name: Text }
type Move = enter(Room) | leave(Room)

test "places and transitions can be records and cases with values" {
  (hall, attic) = (Room { floor: 0, name: "hall" }, Room { floor: 2, name: "attic" })
  var net = Net<Room, Move>.new()
  net.add_transition(:enter(attic), [(hall, 2)], [(attic, 1)])
  net.add_transition(:leave(attic), [(attic, 1)], [(hall, 3)])
  expect net.analyze(Marking<Room>.of([(hall, 2)]), million).unbounded_places() == [hall, attic]
  expect net.analyze(Marking<Room>.of([(hall, 1)]), million).bound(attic) == :at_most(0)
}
