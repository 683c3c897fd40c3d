// Weighted totals of numbered places, in exact arithmetic that a budget pays for.

import big { Integer }
import ./budget { Budget, OutOfBudget }
import ./numbered_net { NumberedNet, is_column, value_column }
import ./row { Row }
import ./states { Rule }
import ./weighting { Recipe }

// A total, in columns: its weights, what each rule does to it, and its value at the start.
pub type Ledger = Row<Int>

// The units that it takes to look a column up, to make a number of one word, and to make a ledger.
// Each covers the time, and the memory at 5 bytes a unit.
pub const lookup_cost = 3
pub const number_cost = 32
const ledger_cost = 128

// Euclid's algorithm takes about as long as this many products of its numbers.
const products_per_gcd = 64

// Returns a ledger for each place, which counts just that place's tokens.
pub fn of_places(net: NumberedNet, edit budget: Budget) -> List<Ledger> fails OutOfBudget {
  claim never panics
  claim budget.remains_of(old budget) and if succeeds { budget.left < old budget.left }
  claim if succeeds {
    result.size == net.start.size
      and every place, row in result { is_of_place(net, row, place, net.rules.size) }
  }

  budget.spend_each(net.start.size, ledger_cost)
  var rows = List<Ledger>()
  for place, count in net.start {
    invariant rows.size == place and every each, row in rows { is_of_place(net, row, each, 0) }

    var row = Row.of_place(Int(place))
    row.set(value_column, Int(count))
    rows.push(row)
  }

  for step, rule in net.rules {
    invariant every place, row in rows { is_of_place(net, row, place, step) }

    budget.spend_each(rule.inputs.counts.size + rule.outputs.counts.size, number_cost)
    fill_column(edit rows, net.start.size + step, rule)
  }

  rows
}

// Records what a rule takes from each place, in a column that has nothing yet.
fn fill_column(edit rows: List<Ledger>, column: Int, rule: Rule) {
  proved require rule.is_for_width(rows.size) and every row in rows { row.weight(column) == 0 }
  claim never panics
  claim rows.size == old rows.size
  claim every place, row in rows {
    differs_only_at(row, (old rows)[place], column) and row.weight(column) == -rule.change(place)
  }

  places = rule.inputs.counts.keys() + rule.outputs.counts.keys()
  for done, place in places {
    invariant rows.size == old rows.size
    invariant every each, row in rows { differs_only_at(row, (old rows)[each], column) }
    invariant every each, row in rows {
      places[done..].has(each) or row.weight(column) == -rule.change(each)
    }

    rows[place].set(column, rule.inputs.tokens(place) - rule.outputs.tokens(place))
  }
}

pub fn copy_of(row: Ledger, edit budget: Budget) -> Ledger fails OutOfBudget {
  claim budget.remains_of(old budget)
  claim if succeeds { result.is_copy_of(row) }

  budget.spend(ledger_cost)
  budget.spend_each(row.weights.size, number_cost + 2 * most_words(row))
  row.compact_copy()
}

// Blends the pivot into a row, so that the row has nothing in a column that they both have.
pub fn clear(edit row: Ledger, pivot: Ledger, column: Int, edit budget: Budget) fails OutOfBudget {
  require row.sign(column) != 0 and pivot.sign(column) != 0
  claim never panics except ["deep recursion"]
  claim terminates
  claim budget.remains_of(old budget)
  claim if succeeds and keeps_home(old row, pivot, column) { is_blend(row, old row, pivot, column) }

  if is_only_added_to(row, pivot, column) {
    var longest: Size = 0
    for each, _ in pivot.weights {
      if row.weights.get(each) is some(number) { longest = max(longest, words(number)) }
    }

    pay_for_products(pivot.weights.size + 4, longest + most_words(pivot), edit budget)
  } else {
    count = row.weights.size + pivot.weights.size + products_per_gcd
    pay_for_products(count, most_words(row) + most_words(pivot), edit budget)
  }

  row.cancel(row.weights[column], pivot, pivot.weights[column])
}

// Returns whether clearing a column will leave alone those that the pivot doesn't have. It does if
// the row needn't be multiplied, and keeps a first number that rules out a common factor.
fn is_only_added_to(row: Ledger, pivot: Ledger, column: Int) -> Bool {
  require row.sign(column) != 0 and pivot.sign(column) != 0

  pivot.weights[column].magnitude.to_u64() == 1
    and row.weights.value_at(0).magnitude.to_u64() == 1
    and not pivot.weights.has(row.weights.key_at(0))
}

// Pays for making some products, each of up to this many words, and for dividing them again.
pub fn pay_for_products(count: Size, length: Size, edit budget: Budget) fails OutOfBudget {
  square = (length + 4).checked_mul(length + 4) else fail OutOfBudget {}
  budget.spend_each(count, Size.of(square) else fail OutOfBudget {})
}

pub fn words(number: Integer) -> Size { number.magnitude.limbs.size }

fn most_words(row: Ledger) -> Size {
  var most: Size = 0
  for _, number in row.weights { most = max(most, words(number)) }
  most
}

// Whether a row counts just one place, and has the columns of the first `done` rules.
pub spec fn is_of_place(net: NumberedNet, row: Ledger, place: Int, done: Int) -> Bool {
  row.home == place and every column: Int {
    row.weight(column)
      == if column == place {
        1
      } else if net.is_place(column) or column >= net.start.size + done {
        0
      } else {
        net.entry(place, column)
      }
  }
}

spec fn differs_only_at(row: Ledger, earlier: Ledger, column: Int) -> Bool {
  row.home == earlier.home and every other: Int {
    other == column or row.weight(other) == earlier.weight(other)
  }
}

// Whether clearing a column will leave a row positive at its home.
pub spec fn keeps_home(row: Ledger, pivot: Ledger, column: Int) -> Bool {
  row.weight(row.home) > 0
    and (pivot.weight(row.home) == 0
      or (pivot.weight(row.home) > 0 and pivot.weight(column) < 0 < row.weight(column)))
}

// Whether a row is the blend of an earlier one and a pivot that has nothing in a column.
pub spec fn is_blend(row: Ledger, earlier: Ledger, pivot: Ledger, column: Int) -> Bool {
  row.weighting().is_in_lowest_terms()
    and row.cancels(earlier, earlier.weight(column), pivot, pivot.weight(column))
}

// Each number of a blend has the sign that it had before it was put in lowest terms.
pub proof fn sign_of_blend(row: Ledger, earlier: Ledger, pivot: Ledger, column: Int, other: Int) {
  spec cross =
    pivot.weight(column) * earlier.weight(other) - earlier.weight(column) * pivot.weight(other)

  require is_column(column), is_column(other)
  require is_blend(row, earlier, pivot, column), pivot.weight(column) != 0

  claim has_sign_of(row.weight(other), if pivot.weight(column) > 0 { cross } else { -cross })

  prove every recipe: Recipe {
    if recipe.scale > 0
        and recipe.own > 0
        and recipe.own * earlier.weight(column) + recipe.other * pivot.weight(column) == 0
        and row.weighting().is_made_by(recipe, earlier.weighting(), pivot.weighting()) {
      has_sign_of(row.weight(other), if pivot.weight(column) > 0 { cross } else { -cross })
    }
  } by {
    prove has_sign_of(recipe.own * cross, cross)
  }
}

pub spec fn has_sign_of(number: Int, other: Int) -> Bool {
  (number > 0) == (other > 0) and (number < 0) == (other < 0)
}
