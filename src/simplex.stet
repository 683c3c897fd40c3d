// Finds the total that gives a place its ceiling, by the simplex method.
//
// Suppose that rules could fire any fraction of a time, and in any order, so long as no count ends
// up negative. The most that a place could then get is also the least limit that a total sets on
// it. So this finds that total without listing the others, of which there may be enormously many.
//
// Which pivots it takes only changes the cost, but can do so a thousandfold. So it chooses them by
// the net's flow, and not by the numbers that its places and rules happen to have.

import big { Integer }
import ./budget { Budget, OutOfBudget }
import ./duality { never_rises, no_total_counts, no_total_is_below }
import ./echelon { is_basis }
import ./flow { Flow }
import ./ledger { Ledger, lookup_cost, number_cost, words }
import ./numbered_net { NumberedNet, value_column }
import ./ledger_elimination

// A place's ceiling, and a total that gives it, in numbers that needn't fit in an Int.
pub data ExactCeiling { count: Integer, reason: Ledger } where not count.negative

// Every total is a blend of these rows. Each has a column, its home, that no other row has, and
// none has a negative value. `patience` is how many more pivots the current place may take before
// they're suspected of going round in circles.
pub type Tableau { pub readonly rows: List<Ledger>, pub readonly flow: Flow, patience: Size }

// What a step toward a place's ceiling did, or else found: that the place has one, or has none.
pub type Step = pivoted | has_ceiling | has_no_ceiling

// How to choose a pivot from rows that are equally tight.
// - `:short_first` keeps the rows short, but might go round in circles.
// - `:first_home` never does, so long as the first negative column is taken too. That's Bland's
//   rule.
type TieBreak = short_first | first_home

pub fn Tableau.new(net: NumberedNet, edit budget: Budget) -> Tableau fails OutOfBudget {
  claim budget.remains_of(old budget) and if succeeds { budget.left < old budget.left }
  claim if succeeds { result.is_of(net) }

  rows = ledger.of_places(net, edit budget)
  proof ledger_elimination.places_are_basis(net, rows)
  budget.spend_each(net.start.size + net.rules.size, number_cost)
  Tableau { rows, flow: Flow.new(net), patience: net.start.size }
}

// Returns each place's ceiling, if it has one.
pub fn ceilings(net: NumberedNet, edit budget: Budget) -> List<ExactCeiling?> fails OutOfBudget {
  claim never panics except ["deep recursion"]
  claim terminates
  claim budget.remains_of(old budget) and if succeeds { budget.left < old budget.left }
  claim if succeeds {
    result.size == net.start.size
      and every place, ceiling in result { is_ceiling(net, place, ceiling) }
  }

  var tableau = Tableau.new(net, edit budget)
  var found = List<ExactCeiling?>.filled(net.start.size, none)
  places = tableau.flow.sorted(0, net.start.size)
  for done, place in places {
    invariant every each in places[..done] { is_ceiling(net, each, found[each]) }

    var ceiling = tableau.ceiling(place, edit budget, proof_only(net))

    // Going on from the last place saves most of the work, but the reason may count places that it
    // needn't, and so have larger weights.
    if ceiling is some(first_try) and first_try.fits_but_for_reason(net) {
      tableau = Tableau.new(net, edit budget)
      ceiling = tableau.ceiling(place, edit budget, proof_only(net))
    }

    found[place] = ceiling
  }

  found
}

fn ExactCeiling.fits_but_for_reason(self, net: NumberedNet) -> Bool {
  @count.to_int() is not none
    and @reason.weights.any((column, number) => net.is_place(column) and number.to_int() is none)
}

// Returns a place's ceiling, if it has one.
pub fn Tableau.ceiling(
  edit self,
  place: Size,
  edit budget: Budget,
  net: ProofOnly<NumberedNet>,
) -> ExactCeiling? fails OutOfBudget {
  proved require @is_of(net) and place < net.start.size
  claim never panics except ["deep recursion"]
  claim terminates
  claim budget.remains_of(old budget)
  claim if succeeds { @is_of(net) and is_ceiling(net, place, result) }

  loop {
    decreases max(budget.left, 0)

    match @step(place, edit budget, net) {
      :pivoted => {}
      :has_ceiling => break
      :has_no_ceiling => return none
    }
  }

  reason = ledger.copy_of(@rows[place], edit budget)
  (value, weight) = (reason.get(value_column), reason.get(place))
  ledger.pay_for_products(1, words(value) + words(weight), edit budget)
  division = value.div_rem_floor(weight) else panic("a row counts its home")
  prove value.value() >= 0 and weight.value() > 0
  prove division.quotient.sign() >= 0
  proof duality.row_gives_least(net, @rows, place, division.quotient.value())
  ExactCeiling { count: division.quotient, reason }
}

// Takes one pivot toward a place's ceiling, unless there's none left to take.
pub fn Tableau.step(
  edit self,
  place: Size,
  edit budget: Budget,
  net: ProofOnly<NumberedNet>,
) -> Step fails OutOfBudget {
  proved require @is_of(net) and place < net.start.size
  claim never panics except ["deep recursion"]
  claim terminates
  claim budget.remains_of(old budget) and if succeeds { budget.left < old budget.left }
  claim if succeeds { @is_of(net) }
  claim if succeeds and result == :has_no_ceiling { no_total_counts(net, place) }
  claim if succeeds and result == :has_ceiling {
    @rows[place].home == place and every column: Int { @rows[place].weight(column) >= 0 }
  }

  // A step that starts or finishes a place leaves this renewed.
  patience = replace(edit @patience, @rows.size)
  tie_break = if patience > 0 { TieBreak.short_first } else { :first_home }
  if @rows[place].home != place {
    // First make the place the home of the row at its own position.
    pivot = @make_home(place, tie_break, edit budget, net) else return :has_no_ceiling
    spec earlier = @rows
    @rows.swap(pivot, place)
    proof ledger_elimination.swap_leaves_basis(net, @rows, earlier, pivot, place)
  } else {
    // A row with no negative number is a total with positive weights that no rule raises.
    column = first_negative(@rows[place], @flow, edit budget) else return :has_ceiling
    _ = @make_home(column, tie_break, edit budget, net) else return :has_no_ceiling
    @patience = max(patience - 1, 0)
  }

  :pivoted
}

// Makes a column some row's home, and returns that row's position. It can't if no row is positive
// there.
fn Tableau.make_home(
  edit self,
  column: Int,
  tie_break: TieBreak,
  edit budget: Budget,
  net: ProofOnly<NumberedNet>,
) -> Size? fails OutOfBudget {
  proved require @is_of(net)
  claim never panics except ["deep recursion"]
  claim terminates
  claim budget.remains_of(old budget) and if succeeds { budget.left < old budget.left }
  claim if succeeds { @is_of(net) }
  claim if succeeds and result is some(pivot) {
    pivot < @rows.size and (old @rows)[pivot].weight(column) > 0 and every at, row in @rows {
      row.home == if at == pivot { column } else { (old @rows)[at].home }
    }
  }

  claim if succeeds and result is none {
    no_total_counts(net, column)
      and every row in old @rows { row.weight(column) == 0 or no_total_counts(net, row.home) }
  }

  spec earlier = @rows
  pivot = tightest_row(@rows, column, tie_break, @flow, edit budget) else {
    proof duality.column_rules_out(net, @rows, column)
    return none
  }

  ledger_elimination.clear_column(edit @rows, pivot, column, edit budget)

  // No row was tighter than the pivot, so none is left with a negative value.
  prove every at, row in @rows { row.weight(value_column) >= 0 } by {
    if at != pivot and earlier[at].weight(column) != 0 {
      ledger.sign_of_blend(row, earlier[at], earlier[pivot], column, value_column)
    }
  }

  spec cleared = @rows
  @rows[pivot].set_home(column)
  proof ledger_elimination.move_leaves_basis(net, cleared, earlier, pivot, @rows[pivot])
  pivot
}

// Of the columns where a row is negative, returns the first in the flow.
fn first_negative(row: Ledger, flow: Flow, edit budget: Budget) -> Int? fails OutOfBudget {
  claim budget.remains_of(old budget) and if succeeds { budget.left < old budget.left }
  claim if succeeds {
    if result is some(column) {
      row.weight(column) < 0
    } else {
      every column: Int { row.weight(column) >= 0 }
    }
  }

  budget.spend(row.weights.size)
  var first: Int? = none
  for column, number in row.weights {
    if number.negative and flow.rank(column) <= flow.rank(first else column) { first = column }
  }

  first
}

// Of the rows that are positive in a column, returns the one with the least value for its number
// there. Any other pivot would leave that row with a negative value.
fn tightest_row(
  rows: [Ledger],
  column: Int,
  tie_break: TieBreak,
  flow: Flow,
  edit budget: Budget,
) -> Size? fails OutOfBudget {
  claim budget.remains_of(old budget)
  claim if succeeds { is_tightest(rows, result, column, rows.size) }

  budget.spend_each(rows.size, lookup_cost)
  var tightest: Size? = none
  for at, row in rows {
    invariant is_tightest(rows, tightest, column, at)

    if row.sign(column) <= 0 { continue }
    if tightest is some(best) {
      order = compare_tightness(row, rows[best], column, edit budget)
      if order > 0 { continue }
      if order == 0 and tie_break.key(row, flow) > tie_break.key(rows[best], flow) { continue }
    }

    tightest = at
  }

  tightest
}

// Returns a negative number if a row is tighter than another, and 0 if they tie.
fn compare_tightness(row: Ledger, other: Ledger, column: Int, edit budget: Budget) -> Int
    fails OutOfBudget {
  claim budget.remains_of(old budget)
  claim if succeeds {
    (result > 0 or is_as_tight(row, other, column))
      and (result < 0 or is_as_tight(other, row, column))
  }

  own = product(row.get(value_column), other.get(column), edit budget)
  own.compare(product(other.get(value_column), row.get(column), edit budget))
}

// The row with the least key is taken. Only the number of bits in its length counts, since Bland's
// rule takes far fewer pivots in a tangled net, whose rows are all about as long.
fn TieBreak.key(self, row: Ledger, flow: Flow) -> (Int, Int) {
  length_bits = match self {
    :short_first => 64 - u64(row.weights.size).leading_zeros()
    :first_home => 0
  }

  (length_bits, flow.rank(row.home))
}

fn product(first: Integer, second: Integer, edit budget: Budget) -> Integer fails OutOfBudget {
  ledger.pay_for_products(1, words(first) + words(second), edit budget)
  first.mul(second)
}

pub spec fn Tableau.is_of(self, net: NumberedNet) -> Bool {
  @rows.size == net.start.size
    and is_basis(net, @rows, 0)
    and every row in @rows { row.weight(value_column) >= 0 }
}

// Whether this is the least limit that any total gives a place, or none if no total counts it.
pub spec fn is_ceiling(net: NumberedNet, place: Int, found: ExactCeiling?) -> Bool {
  ceiling = found else return no_total_counts(net, place)
  never_rises(net, ceiling.reason.weighting())
    and ceiling.reason.weight(place) > 0
    and ceiling.count.value() == ceiling.reason.weight(value_column) / ceiling.reason.weight(place)
    and no_total_is_below(net, place, ceiling.count.value())
}

spec fn is_as_tight(row: Ledger, other: Ledger, column: Int) -> Bool {
  row.weight(value_column) * other.weight(column) <= other.weight(value_column) * row.weight(column)
}

// Whether this is the tightest of the first `count` rows.
spec fn is_tightest(rows: [Ledger], tightest: Size?, column: Int, count: Int) -> Bool {
  require count <= rows.size

  best = tightest else return every at in 0..count { rows[at].weight(column) <= 0 }
  best < count and rows[best].weight(column) > 0 and every at in 0..count {
    if rows[at].weight(column) > 0 { is_as_tight(rows[best], rows[at], column) }
  }
}
