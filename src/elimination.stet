// Finds the weightings that balance every transition, by Gaussian elimination without fractions.
//
// It starts with one row for each place, and takes the transitions one at a time. The numbers have
// no limit, because they can grow far beyond an Int even when the final answer is small.
//
// echelon.stet has its proofs, and says why ledger_elimination.stet is a second elimination.

import big { Integer }
import ./echelon { are_cleared, is_cleared, is_echelon }
import ./marking { Marking }
import ./row { Row }

// How much a transition changes the total of the row at some position.
type Imbalance { at: Size, amount: Integer }

// Blends one row that a transition changes into the others, so that it changes none of those.
// Returns that row's position, or none if the transition changes no row.
pub fn clear_imbalances<Place: Key + Copy + Owned>(
  edit rows: List<Row<Place>>,
  inputs: Marking<Place>,
  outputs: Marking<Place>,
) -> Size? {
  claim if result is some(pivot) {
    pivot < rows.size
      and if is_echelon(old rows) {
        are_cleared(rows, old rows, pivot, :imbalance(inputs, outputs))
      }
  } else {
    identical(rows, old rows)
      and every row in rows { row.weighting().imbalance(inputs, outputs) == 0 }
  }

  spec earlier = rows
  imbalances = imbalances_of(rows, inputs, outputs)
  pivot = imbalances[try pivot_with_rarer_sign(rows, imbalances)]
  for done, other in imbalances {
    invariant rows.size == earlier.size and identical(rows[pivot.at], earlier[pivot.at])
    invariant every each in imbalances[done..] { identical(rows[each.at], earlier[each.at]) }
    invariant every at in 0..rows.size {
      at == pivot.at
        or not is_echelon(earlier)
        or imbalances[done..].any(each => each.at == at)
        or is_cleared(rows[at], earlier[at], earlier[pivot.at], :imbalance(inputs, outputs))
    }

    if other.at == pivot.at { continue }
    rows.edit_two(
      other.at,
      pivot.at,
      (edit row, edit pivot_row) => row.cancel(other.amount, pivot_row, pivot.amount),
    )
  }

  pivot.at
}

// Returns the imbalances that aren't 0, in the rows' order.
fn imbalances_of<Place: Key + Copy + Owned>(
  rows: [Row<Place>],
  inputs: Marking<Place>,
  outputs: Marking<Place>,
) -> List<Imbalance> {
  claim every each in result {
    each.at < rows.size
      and each.amount.value() != 0
      and each.amount.value() == rows[each.at].weighting().imbalance(inputs, outputs)
  }

  claim every later in 0..result.size {
    every each in 0..later { result[each].at < result[later].at }
  }

  claim every at, row in rows {
    row.weighting().imbalance(inputs, outputs) == 0 or result.any(each => each.at == at)
  }

  var imbalances = List<Imbalance>()
  for at, row in rows {
    amount = row.imbalance(inputs, outputs)
    if not amount.is_zero() { imbalances.push(Imbalance { at, amount }) }
  }

  imbalances
}

// A pivot is added to the rows of the other sign and subtracted from those of its own, so one with
// the rarer sign leads to fewer negative weights. Of those, the shortest is the least work.
fn pivot_with_rarer_sign<Place: Key + Copy + Owned>(
  rows: [Row<Place>],
  imbalances: [Imbalance],
) -> Int? {
  losses = imbalances.count(each => each.amount.negative)
  gains = imbalances.size - losses
  imbalances.find_min_by(
    each => (if each.amount.negative { losses } else { gains }, rows[each.at].weights.size)
  )
}
