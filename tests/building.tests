import petri { Net }

type Species = hydrogen | oxygen | water | argon
type Reaction = burn | split

test "a transition brings its places with it" {
  var net = Net<Species, Reaction>.new()
  net.add_place(:argon)
  net.add_transition(:burn, inputs: [(:hydrogen, 2), (:oxygen, 1)], outputs: [(:water, 2)])
  net.add_place(:water)
  expect net.places() == [:argon, :hydrogen, :oxygen, :water] and net.transitions() == [:burn]
  expect net.consumes(:burn, :hydrogen) == 2 and net.produces(:burn, :water) == 2
  expect net.consumes(:burn, :water) == 0 and net.produces(:split, :oxygen) == 0
}

test "arcs on the same side of one place add up, and a weight of 0 is no arc" {
  var net = Net<Text, Text>.new()
  net.add_transition("pair", inputs: [("atom", 1), ("atom", 1)], outputs: [("light", 0)])
  expect net.consumes("pair", "atom") == 2 and net.produces("pair", "light") == 0
  expect net.places() == ["atom", "light"]
}

test "a transition that's refused leaves the net as it was" {
  var net = Net<Species, Reaction>.new()
  net.add_transition(:burn, [(:hydrogen, 2)], [])
  expect net.add_transition(:burn, [(:argon, 1)], []) fails :duplicate_transition
  expect net.add_transition(
    :split,
    [(:water, 1)],
    [(:oxygen, Int.max_value()), (:oxygen, 1)],
  ) fails :overflow(:oxygen)
  expect net.places() == [:hydrogen] and net.transitions() == [:burn]
  expect net.consumes(:burn, :hydrogen) == 2
}

type Name = Int where 0 <= it <= 5
type Weight = Int where 0 <= it <= 2
type Change = place(Name) | transition(Name, List<(Name, Weight)>, List<(Name, Weight)>)

fn widened(arcs: [(Name, Weight)]) -> List<(Int, petri.Count)> {
  arcs.map(((place, weight)) => (Int(place), petri.Count(weight)))
}

test "a net lists what it was given, once each and in order" (changes: List<Change>) {
  var net = Net<Int, Int>.new(), places = List<Int>(), transitions = List<Int>()
  for change in changes {
    match change {
      :place(place) => {
        net.add_place(place)
        places.push_unique(place)
      }
      :transition(name, inputs, outputs) => if transitions.has(name) {
        expect net.add_transition(
          name,
          widened(inputs),
          widened(outputs),
        ) fails :duplicate_transition
      } else {
        net.add_transition(name, widened(inputs), widened(outputs))
        transitions.push(name)
        for (place, _) in inputs + outputs { places.push_unique(place) }
      }
    }

    expect net.places() == places and net.transitions() == transitions
  }
}
