import petri { Marking, Net, Quantity, TotalOverflow }

fn quantity(weights: [(Text, Int)]) -> Quantity<Text> {
  Quantity { weights: Map.of_pairs(weights) }
}

fn burning() -> Net<Text, Text> {
  var net = Net<Text, Text>.new()
  net.add_transition("burn", [("H2", 2), ("O2", 1)], [("H2O", 2)])
  net
}

test "burning hydrogen conserves atoms, but not molecules" {
  hydrogen = quantity([("H2", 2), ("H2O", 2)])
  expect burning().conserves(hydrogen) and burning().conserves(quantity([("O2", 2), ("H2O", 1)]))
  expect not burning().conserves(quantity([("H2", 1), ("O2", 1), ("H2O", 1)]))
  expect hydrogen.total(Marking<Text>.of([("H2", 3), ("O2", 9), ("H2O", 1)])) == 8
}

test "a total overflows only if the final sum is too large" {
  most = Int.max_value()
  flask = Marking<Text>.of([("a", most), ("b", most), ("c", 1)])
  expect quantity([("a", most), ("b", -most), ("c", 5)]).total(flask) == 5
  expect quantity([("a", -1), ("c", -1)]).total(flask) == Int.min_value()
  expect quantity([("a", 1), ("c", 1)]).total(flask) fails TotalOverflow {}
  expect quantity([("a", -1), ("c", -2)]).total(flask) fails TotalOverflow {}
}

test "totals that only agree in their low 64 bits aren't conserved" {
  var net = Net<Text, Text>.new()
  net.add_transition("vanish", [("a", 1 << 32)], [])
  expect not net.conserves(quantity([("a", 1 << 32)]))
}
