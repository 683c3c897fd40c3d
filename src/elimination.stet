// Finds the weightings that balance every transition, by Gaussian elimination without fractions.
//
// It starts with one row for each place, and takes the transitions one at a time. The numbers have
// no limit, because they can grow far beyond an Int even when the final answer is small.

import big { Integer }
import ./marking { Marking }
import ./row { Row }

// How much a transition changes the total of the row at some position.
type Imbalance { at: Size, amount: Integer }

// Replaces independent rows with a basis for those of their combinations that a transition
// doesn't change.
pub fn balance<Place: Key + Copy + Owned>(
  edit rows: List<Row<Place>>,
  inputs: Marking<Place>,
  outputs: Marking<Place>,
) {
  claim if is_echelon(old rows) {
    is_echelon(rows) and follows(rows, old rows, inputs, outputs)
  }

  spec earlier = rows
  imbalances = imbalances_of(rows, inputs, outputs)
  pivot = imbalances[choose_pivot(rows, imbalances) else return]
  for done, other in imbalances {
    invariant rows.size == earlier.size and identical(rows[pivot.at], earlier[pivot.at])
    invariant every each in imbalances[done..] { identical(rows[each.at], earlier[each.at]) }
    invariant every at in 0..rows.size {
      at == pivot.at
        or not is_echelon(earlier)
        or imbalances[done..].any(each => each.at == at)
        or is_cleared(rows[at], earlier[at], earlier[pivot.at], inputs, outputs)
    }

    if other.at == pivot.at { continue }
    rows.edit_two(
      other.at,
      pivot.at,
      (edit row, edit pivot_row) => row.cancel(other.amount, pivot_row, pivot.amount),
    )
  }

  _ = rows.remove(pivot.at)
  proof if is_echelon(earlier) { stays_echelon(rows, earlier, pivot.at, inputs, outputs) }
}

// Returns the imbalances that aren't 0, in the rows' order.
fn imbalances_of<Place: Key + Copy + Owned>(
  rows: [Row<Place>],
  inputs: Marking<Place>,
  outputs: Marking<Place>,
) -> List<Imbalance> {
  claim every each in result {
    each.at < rows.size
      and each.amount.value() != 0
      and each.amount.value() == rows[each.at].weighting().imbalance(inputs, outputs)
  }

  claim every later in 0..result.size {
    every each in 0..later { result[each].at < result[later].at }
  }

  claim every at, row in rows {
    row.weighting().imbalance(inputs, outputs) == 0 or result.any(each => each.at == at)
  }

  var imbalances = List<Imbalance>()
  for at, row in rows {
    amount = row.imbalance(inputs, outputs)
    if not amount.is_zero() { imbalances.push(Imbalance { at, amount }) }
  }

  imbalances
}

// A pivot is added to the rows of the other sign and subtracted from those of its own, so one with
// the rarer sign leads to fewer negative weights. Of those, the shortest is the least work.
fn choose_pivot<Place: Key + Copy + Owned>(rows: [Row<Place>], imbalances: [Imbalance]) -> Int? {
  losses = imbalances.count(each => each.amount.negative)
  gains = imbalances.size - losses
  imbalances.find_min_by(
    each => (if each.amount.negative { losses } else { gains }, rows[each.at].weights.size)
  )
}

// Whether each row has a place, its home, that it counts and no other row does.
pub spec fn is_echelon<Place: Key + Copy + Owned>(rows: [Row<Place>]) -> Bool {
  every at, row in rows {
    row.weight(row.home) > 0
      and every other in 0..rows.size { other == at or rows[other].weight(row.home) == 0 }
  }
}

// Whether a row is a blend of an earlier one and the pivot, which the transition doesn't change.
pub spec fn is_cleared<Place: Key + Copy + Owned>(
  row: Row<Place>,
  earlier: Row<Place>,
  pivot: Row<Place>,
  inputs: Marking<Place>,
  outputs: Marking<Place>,
) -> Bool {
  amount = earlier.weighting().imbalance(inputs, outputs)
  if amount == 0 {
    identical(row, earlier)
  } else {
    row.weighting().is_in_lowest_terms()
      and row.cancels(earlier, amount, pivot, pivot.weighting().imbalance(inputs, outputs))
  }
}

// Whether the pivot, which the transition changes, has cleared all the other rows and been removed.
pub spec fn is_pivoted<Place: Key + Copy + Owned>(
  rows: [Row<Place>],
  earlier: [Row<Place>],
  pivot: Int,
  inputs: Marking<Place>,
  outputs: Marking<Place>,
) -> Bool {
  0 <= pivot < earlier.size
    and earlier[pivot].weighting().imbalance(inputs, outputs) != 0
    and rows.size == earlier.size - 1
    and every at, row in rows {
      is_cleared(
        row,
        earlier[if at < pivot { at } else { at + 1 }],
        earlier[pivot],
        inputs,
        outputs,
      )
    }
}

// Whether these are the rows after one more transition. If that changes none of them, they all
// stay.
pub spec fn follows<Place: Key + Copy + Owned>(
  rows: [Row<Place>],
  earlier: [Row<Place>],
  inputs: Marking<Place>,
  outputs: Marking<Place>,
) -> Bool {
  if every row in earlier { row.weighting().imbalance(inputs, outputs) == 0 } {
    identical(rows, earlier)
  } else {
    any pivot in 0..earlier.size { is_pivoted(rows, earlier, pivot, inputs, outputs) }
  }
}

// Where the pivot has no weight, a row's weight keeps its sign.
pub proof fn keeps_signs<Place: Key + Copy + Owned>(
  row: Row<Place>,
  earlier: Row<Place>,
  pivot: Row<Place>,
  inputs: Marking<Place>,
  outputs: Marking<Place>,
) {
  require is_cleared(row, earlier, pivot, inputs, outputs)
  claim row.home == earlier.home
  claim every place: Place {
    if pivot.weight(place) == 0 {
      (row.weight(place) == 0) == (earlier.weight(place) == 0)
        and (row.weight(place) > 0) == (earlier.weight(place) > 0)
    }
  }
}

proof fn stays_echelon<Place: Key + Copy + Owned>(
  rows: [Row<Place>],
  earlier: [Row<Place>],
  pivot: Int,
  inputs: Marking<Place>,
  outputs: Marking<Place>,
) {
  require is_echelon(earlier), is_pivoted(rows, earlier, pivot, inputs, outputs)
  claim is_echelon(rows)

  prove every at in 0..rows.size {
    every other in 0..rows.size {
      if other == at {
        rows[at].weight(rows[at].home) > 0
      } else {
        rows[other].weight(rows[at].home) == 0
      }
    }
  } by {
    // The pivot has no weight at another row's home, so both rows keep their signs there.
    keeps_signs(
      rows[at],
      earlier[if at < pivot { at } else { at + 1 }],
      earlier[pivot],
      inputs,
      outputs,
    )
    keeps_signs(
      rows[other],
      earlier[if other < pivot { other } else { other + 1 }],
      earlier[pivot],
      inputs,
      outputs,
    )
  }
}
