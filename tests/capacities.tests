import petri { FireError, Marking, Net }
import ./helpers/nets { capped, net, tokens }
import ./helpers/samples { Actions, Capacities, Tokens }

const most = Int.max_value()

// The print shop's transitions.
const submit = 0
const start = 1
const finish = 2

test "a capacity can be given, replaced and lifted" {
  var shop = net(nets.print_shop)
  expect shop.capacity("queue") is none
  shop.set_capacity("queue", 5)
  shop.set_capacity("queue", 2)
  shop.set_capacity("busy", 0)
  expect shop.capacity("queue") == 2 and shop.capacity("idle") is none

  for _ in 0..2 {
    shop.lift_capacity("queue")
    expect shop.capacity("queue") is none and shop.capacity("busy") == 0
  }
}

test "a misspelled place has no capacity to give, read or lift" {
  var shop = net(nets.print_shop)
  expect shop.set_capacity("queu", 2) fails :unknown_place("queu")
  expect shop.capacity("queu") fails :unknown_place("queu")
  expect shop.lift_capacity("queu") fails :unknown_place("queu")
  expect shop.places() == ["queue", "idle", "busy"]

  shop.add_place("queu")
  expect shop.capacity("queu") is none
}

test "a place keeps its capacity as the net grows" {
  var shop = net(nets.print_shop)
  shop.set_capacity("queue", 2)
  shop.add_place("queue")
  shop.add_transition(3, [("queue", 1)], [("bin", 1)])
  expect shop.capacity("queue") == 2 and shop.capacity("bin") is none
}

// Fires a transition from some tokens, and checks that a refusal changes nothing.
fn fired(made: Net<Text, Int>, from: Str, transition: Int = 0) -> Marking<Text> {
  var marking = tokens(from)
  made.fire(edit marking, transition) catch e {
    expect marking == tokens(from)
    fail e
  }

  marking
}

test "a full queue takes no more jobs until one starts, or its capacity is lifted" {
  var shop = capped(nets.print_shop, "2 queue"), marking = tokens("2 idle")
  for _ in 0..2 { shop.fire(edit marking, submit) }
  expect shop.enabled(marking) == [start]
  expect shop.fire(edit marking, submit) fails :full("queue")
  expect marking == tokens("2 queue + 2 idle")
  expect shop.enabled(fired(shop, "2 queue + 2 idle", start)) == [submit, start, finish]

  shop.lift_capacity("queue")
  shop.fire(edit marking, submit)
  expect marking == tokens("3 queue + 2 idle")
}

test "a delivery has to fit whole" {
  store = capped(["-> 3 stock"], "7 stock")
  expect fired(store, "4 stock") == tokens("7 stock")
  expect fired(store, "5 stock") fails :full("stock")
  expect fired(capped(["-> 3 stock"], "0 stock"), "") fails :full("stock")
}

test "what counts is a place's tokens after the whole firing" {
  expect fired(capped(["E + S -> E + P"], "1 E"), "E + S") == tokens("E + P")
  dish = capped(["cell -> 2 cell"], "3 cell")
  expect fired(dish, "2 cell") == tokens("3 cell")
  expect fired(dish, "3 cell") fails :full("cell")
}

test "a place that holds too many can be lowered or left, but not raised" {
  made = capped(["2 x -> x", "x -> x", "x -> 2 x"], "2 x")
  expect made.enabled(tokens("5 x")) == [0, 1]
  expect fired(made, "5 x", 0) == tokens("4 x") and fired(made, "5 x", 1) == tokens("5 x")
  expect fired(made, "5 x", 2) fails :full("x")
}

test "missing tokens are reported before a full place" {
  expect fired(capped(["a -> b"], "1 b"), "b") fails :not_enough_tokens("a")
}

test "a full place is reported before an overflow" {
  expect net(["-> c"]).is_enabled(tokens("{most} c"), 0)
  expect fired(net(["-> c"]), "{most} c") fails :overflow("c")

  made = capped(["-> c"], "{most} c")
  expect not made.is_enabled(tokens("{most} c"), 0)
  expect fired(made, "{most} c") fails :full("c")

  // That's so even if another place would overflow, wherever it's listed.
  expect fired(capped([each("-> c + d", "-> d + c")], "0 d"), "{most} c") fails :full("d")
}

test "firing agrees with the plain model, as capacities come and go" (
  actions: Actions,
  counts: Tokens,
  turns: List<(Capacities, u8)>,
) {
  if actions.is_empty() { return }
  var made = samples.net_of(actions), state = samples.state_of(counts)
  var marking = samples.marking_of(state)
  for (capacities, pick) in turns {
    caps = samples.caps_of(capacities)
    for place in made.places() { made.lift_capacity(place) }
    made = samples.capped(made, caps)
    expect made.enabled(marking) == made.transitions().filter(
      at => samples.after(state, actions[at]) is some(next)
        and samples.overfilled(state, next, caps).is_empty()
    )

    transition = Int(pick) % actions.size
    if samples.after(state, actions[transition]) is some(next) {
      full = samples.overfilled(state, next, caps)
      made.fire(edit marking, transition) catch e { expect e is :full(place) and full.has(place) }
      if full.is_empty() { state = next }
    } else {
      expect made.fire(edit marking, transition) fails :not_enough_tokens(_)
    }

    expect marking == samples.marking_of(state)
  }
}
