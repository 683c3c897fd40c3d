// Finds the total that gives a place its ceiling, by the simplex method.
//
// Suppose that rules could fire any fraction of a time, and in any order, so long as no count ends
// up negative. The most that a place could then get is also the least limit that a total sets on
// it. So this finds that total without listing the others, of which there may be enormously many.

import big { Integer }
import ./budget { Budget, OutOfBudget }
import ./echelon
import ./ledger { Ledger, lookup_cost, words }
import ./numbered_net { NumberedNet, value_column }

// A place's ceiling, and a total that gives it.
pub data Limit { count: Integer, reason: Ledger }

// Every total is a blend of these rows. Each has a column, its home, that no other row has, and
// none has a negative value.
pub type Tableau { rows: List<Ledger> }

pub fn Tableau.new(net: NumberedNet, edit budget: Budget) -> Tableau fails OutOfBudget {
  Tableau { rows: ledger.of_places(net, edit budget) }
}

// Returns each place's ceiling, if it has one.
pub fn limits(net: NumberedNet, edit budget: Budget) -> List<Limit?> fails OutOfBudget {
  var tableau = Tableau.new(net, edit budget), found = List<Limit?>()
  for place in 0..net.start.size {
    var limit = tableau.limit(place, edit budget)

    // Going on from the last place saves most of the work, but the reason may count places that it
    // needn't, and so have larger weights.
    if limit is some(first_try) and first_try.fits_but_for_reason(net) {
      tableau = Tableau.new(net, edit budget)
      limit = tableau.limit(place, edit budget)
    }

    found.push(limit)
  }

  found
}

fn Limit.fits_but_for_reason(self, net: NumberedNet) -> Bool {
  @count.to_int() is not none
    and @reason.weights.any((column, number) => net.is_place(column) and number.to_int() is none)
}

// Returns a place's ceiling, if it has one.
pub fn Tableau.limit(edit self, place: Size, edit budget: Budget) -> Limit? fails OutOfBudget {
  // First make the place the home of the row at its own position.
  if @rows[place].home != place {
    pivot = try tightest_row(@rows, place, edit budget)
    move_home(edit @rows, pivot, place, edit budget)
    @rows.swap(pivot, place)
  }

  // A row with no negative number is a total with positive weights that no rule raises.
  while first_negative(@rows[place], edit budget) is some(column) {
    pivot = try tightest_row(@rows, column, edit budget)
    move_home(edit @rows, pivot, column, edit budget)
  }

  reason = ledger.copy_of(@rows[place], edit budget)
  (value, weight) = (reason.get(value_column), reason.get(place))
  ledger.pay_for_products(1, words(value) + words(weight), edit budget)
  division = value.div_rem_floor(weight) else panic("a row counts its home")
  Limit { count: division.quotient, reason }
}

// Taking the first such column, and the first home of those that tie, is Bland's rule. It keeps the
// method from going round in circles.
fn first_negative(row: Ledger, edit budget: Budget) -> Int? fails OutOfBudget {
  budget.spend(row.weights.size)
  var first: Int? = none
  for column, number in row.weights {
    if number.negative { first = min(column, first else column) }
  }

  first
}

// Of the rows that are positive in a column, returns the one with the least value for its number
// there. Any other pivot would leave that row with a negative value.
fn tightest_row(rows: [Ledger], column: Int, edit budget: Budget) -> Size? fails OutOfBudget {
  budget.spend_each(rows.size, lookup_cost)
  var tightest: Size? = none
  for at, row in rows {
    if row.sign(column) <= 0 { continue }
    if tightest is some(best) and not is_tighter(row, rows[best], column, edit budget) { continue }
    tightest = at
  }

  tightest
}

fn is_tighter(row: Ledger, other: Ledger, column: Int, edit budget: Budget) -> Bool
    fails OutOfBudget {
  own = product(row.get(value_column), other.get(column), edit budget)
  order = own.compare(product(other.get(value_column), row.get(column), edit budget))
  order < 0 or (order == 0 and row.home < other.home)
}

fn product(first: Integer, second: Integer, edit budget: Budget) -> Integer fails OutOfBudget {
  ledger.pay_for_products(1, words(first) + words(second), edit budget)
  first.mul(second)
}

// Makes a column the pivot's home, by clearing it from all the other rows.
fn move_home(edit rows: List<Ledger>, pivot: Size, column: Int, edit budget: Budget)
    fails OutOfBudget {
  echelon.clear_column(edit rows, pivot, column, edit budget)
  rows[pivot].set_home(column)
}
