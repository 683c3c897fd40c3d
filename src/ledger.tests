import ./marking { Count, Marking }

// Each rule turns a token into `factor` tokens in the next place.
fn chain(length: Size, factor: Count) -> List<Rule> {
  List.filled_by(length, at => Rule {
    inputs: Marking<Int>.of([(at, 1)]),
    outputs: Marking<Int>.of([(at + 1, factor)]),
  })
}

fn numbers(row: Ledger, columns: Size) -> List<Int> {
  List.filled_by(columns, column => row.weights.get(column)?.to_int() else 0)
}

test "a ledger has its weights, and then what each rule takes from its total" {
  var budget = Budget { left: 100_000 }
  rows = of_places(NumberedNet { rules: chain(2, 3), start: [2, 1, 0] }, edit budget)
  expect rows.map(row => numbers(row, 5)) == [[1, 0, 0, 1, 0], [0, 1, 0, -3, 1], [0, 0, 1, 0, -3]]

  var blend = copy_of(rows[1], edit budget)
  clear(edit blend, rows[0], 3, edit budget)
  expect numbers(blend, 5) == [3, 1, 0, 0, 1] and blend.get(value_column).to_int() == 7
}

fn cost_of_blending(rules: [Rule]) -> Int {
  var budget = Budget { left: Int.max_value() }
  net = NumberedNet { rules, start: List.filled(rules.size + 1, u64(0)) }
  var rows = of_places(net, edit budget)
  for step in 0..rules.size {
    clear(edit rows[step + 1], rows[step], rules.size + 1 + step, edit budget)
  }

  Int.max_value() - budget.left
}

test "long numbers cost more than short ones" {
  expect cost_of_blending(chain(100, 1 << 62)) > 50 * cost_of_blending(chain(100, 1))
}

test "a cost that's beyond an Int is more than any budget" {
  var budget = Budget { left: Int.max_value() }
  expect pay_for_products(1 << 30, each(1 << 20, 1 << 40), edit budget) fails OutOfBudget {}
}
