// A program that uses the package, to find what an enzyme's reactions conserve.

import petri { Marking, Net }

fn main() {
  var net = Net<Text, Text>.new()
  net.add_transition("bind", inputs: [("E", 1), ("S", 1)], outputs: [("ES", 1)])
  net.add_transition("unbind", inputs: [("ES", 1)], outputs: [("E", 1), ("S", 1)])
  net.add_transition("cleave", inputs: [("ES", 1)], outputs: [("E", 1), ("P", 2)])

  var flask = Marking<Text>.of([("E", 1), ("S", 10)])
  net.fire(edit flask, "bind")
  Console.print("An enzyme that has bound its substrate can {net.enabled(flask).join(" or ")}.")
  for quantity in net.conserved_quantities() {
    terms = quantity.weights.map((species, weight) => if weight == 1 {
      species
    } else {
      "{weight} {species}"
    })

    Console.print("  {terms.join(" + ")} is always {quantity.total(flask)}")
  }
}
