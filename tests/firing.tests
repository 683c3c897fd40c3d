import petri { Marking, Net }
import ./helpers/samples { Actions, Tokens }

fn water() -> Net<Text, Text> {
  var net = Net<Text, Text>.new()
  net.add_transition("burn", [("H2", 2), ("O2", 1)], [("H2O", 2)])
  net.add_transition("split", [("H2O", 2)], [("H2", 2), ("O2", 1)])
  net
}

test "firing moves the arcs' weights, and leaves other places alone" {
  var flask = Marking<Text>.of([("H2", 5), ("O2", 1), ("Ar", 7)])
  expect water().enabled(flask) == ["burn"]
  water().fire(edit flask, "burn")
  expect flask == Marking<Text>.of([("H2", 3), ("H2O", 2), ("Ar", 7)])
  expect water().enabled(flask) == ["split"]
}

test "a refused firing says why, and changes nothing" {
  start = Marking<Text>.of([("H2", Int.max_value() - 1), ("H2O", 2)])
  var flask = copy start
  expect water().fire(edit flask, "freeze") fails :unknown_transition
  expect water().fire(edit flask, "burn") fails :not_enough_tokens("O2")
  expect water().fire(edit flask, "split") fails :overflow("H2")
  expect flask == start
}

test "a catalyst has to be there, even though it's given back" {
  var net = Net<Text, Text>.new()
  net.add_transition("react", [("enzyme", 2)], [("enzyme", 2), ("product", 1)])
  var flask = Marking<Text>.of([("enzyme", 1)])
  expect net.fire(edit flask, "react") fails :not_enough_tokens("enzyme")

  // Its inputs are taken first, so a full place doesn't overflow.
  flask.set("enzyme", Int.max_value())
  net.fire(edit flask, "react")
  expect flask == Marking<Text>.of([("enzyme", Int.max_value()), ("product", 1)])
}

test "firing agrees with the plain model" (actions: Actions, tokens: Tokens, picks: List<u8>) {
  if actions.is_empty() { return }
  net = samples.net_of(actions)
  var state = samples.state_of(tokens), marking = samples.marking_of(state)
  for pick in picks {
    enabled = List
      .filled_by(actions.size, at => Int(at))
      .filter(at => samples.after(state, actions[at]) is not none)
    expect net.enabled(marking) == enabled

    transition = Int(pick) % actions.size
    if samples.after(state, actions[transition]) is some(next) {
      net.fire(edit marking, transition)
      state = next
    } else {
      expect net.fire(edit marking, transition) fails :not_enough_tokens(_)
    }

    expect marking == samples.marking_of(state)
  }
}
