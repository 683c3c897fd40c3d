// Weighted totals of numbered places, in exact arithmetic that a budget pays for.

import big { Integer }
import ./budget { Budget, OutOfBudget }
import ./numbered_net { NumberedNet, value_column }
import ./row { Row }

// A total, in columns: its weights, what each rule does to it, and its value at the start.
pub type Ledger = Row<Int>

// The units that it takes to look a column up, to make a number of one word, and to make a ledger.
// Each covers the time, and the memory at 5 bytes a unit.
pub const lookup_cost = 3
pub const number_cost = 32
const ledger_cost = 128

// Euclid's algorithm takes about as long as this many products of its numbers.
const products_per_gcd = 64

// Returns a ledger for each place, which counts just that place's tokens.
pub fn of_places(net: NumberedNet, edit budget: Budget) -> List<Ledger> fails OutOfBudget {
  width = net.start.size
  budget.spend_each(width, ledger_cost)
  var rows = List.filled_by(width, place => Row.of_place(Int(place)))
  for place, count in net.start { rows[place].set(value_column, Int(count)) }
  for step, rule in net.rules {
    budget.spend_each(rule.inputs.counts.size + rule.outputs.counts.size, number_cost)
    for place in rule.inputs.counts.keys() + rule.outputs.counts.keys() {
      rows[place].set(width + step, rule.inputs.tokens(place) - rule.outputs.tokens(place))
    }
  }

  rows
}

pub fn copy_of(row: Ledger, edit budget: Budget) -> Ledger fails OutOfBudget {
  budget.spend(ledger_cost)
  budget.spend_each(row.weights.size, number_cost + 2 * most_words(row))
  row.compact_copy()
}

// Blends the pivot into a row, so that the row has nothing in a column that they both have.
pub fn clear(edit row: Ledger, pivot: Ledger, column: Int, edit budget: Budget) fails OutOfBudget {
  require row.sign(column) != 0 and pivot.sign(column) != 0

  if is_only_added_to(row, pivot, column) {
    var longest: Size = 0
    for each, _ in pivot.weights {
      if row.weights.get(each) is some(number) { longest = max(longest, words(number)) }
    }

    pay_for_products(pivot.weights.size + 4, longest + most_words(pivot), edit budget)
  } else {
    count = row.weights.size + pivot.weights.size + products_per_gcd
    pay_for_products(count, most_words(row) + most_words(pivot), edit budget)
  }

  row.cancel(row.weights[column], pivot, pivot.weights[column])
}

// Returns whether clearing a column will leave alone those that the pivot doesn't have. It does if
// the row needn't be multiplied, and keeps a first number that rules out a common factor.
fn is_only_added_to(row: Ledger, pivot: Ledger, column: Int) -> Bool {
  require row.sign(column) != 0 and pivot.sign(column) != 0

  pivot.weights[column].magnitude.to_u64() == 1
    and row.weights.value_at(0).magnitude.to_u64() == 1
    and not pivot.weights.has(row.weights.key_at(0))
}

// Pays for making some products, each of up to this many words, and for dividing them again.
pub fn pay_for_products(count: Size, length: Size, edit budget: Budget) fails OutOfBudget {
  square = (length + 4).checked_mul(length + 4) else fail OutOfBudget {}
  budget.spend_each(count, Size.of(square) else fail OutOfBudget {})
}

pub fn words(number: Integer) -> Size { number.magnitude.limbs.size }

fn most_words(row: Ledger) -> Size {
  var most: Size = 0
  for _, number in row.weights { most = max(most, words(number)) }
  most
}
