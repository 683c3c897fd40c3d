// No question about a net's behavior gets an answer if it counts a place that the net doesn't have.

import petri { Quantity }
import ./helpers/budgets { billion }
import ./helpers/samples { Actions, Few, place_count }

// A sample net has all but the last two of these places.
const name_count = place_count + 2

type Name = Int where 0 <= it < name_count
type Weight = Int where -2 <= it <= 2

fn worth(arcs: [(samples.Place, Few)], weights: Map<Int, Int>) -> Int {
  arcs.sum(((place, count)) => count * (weights.get(place) else 0))
}

test "a total is refused for its first unknown place, or else judged by the arcs" (
  actions: Actions,
  terms: List<(Name, Weight)>,
) {
  net = samples.net_of(actions)
  weights = Map.of(terms, ((place, weight)) => (Int(place), Int(weight)))
  unknown = weights.keys().filter(place => place >= place_count and weights[place] != 0)
  if unknown.first() is some(place) {
    expect net.conserves(Quantity { weights }) fails :unknown_place(place)
  } else {
    expect net.conserves(Quantity { weights })
      == actions.all(action => worth(action.inputs, weights) == worth(action.outputs, weights))
  }
}

test "every question refuses the same places" (actions: Actions, place: Name) {
  net = samples.net_of(actions)
  analysis = net.analyze(samples.marking_of([]), billion)
  token = petri.Marking<Int>.of([(place, 1)])
  total = Quantity { weights: Map.of_pairs([(Int(place), 1)]) }
  replies = [
    ("{net.conserves(total)}") catch e { "{e}" },
    ("{net.analyze(token, billion).unbounded_places()}") catch e { "{e}" },
    ("{analysis.bound(place)}") catch e { "{e}" },
    ("{analysis.can_cover(token)}") catch e { "{e}" },
  ]

  for reply in replies {
    expect (reply == "the net doesn't have the place {place}") == (place >= place_count)
  }
}
