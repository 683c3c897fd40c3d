// Finds the weightings that balance every transition, by Gaussian elimination without fractions.
//
// It starts with one row for each place, and takes the transitions one at a time. The numbers have
// no limit, because they can grow far beyond an Int even when the final answer is small.

import big { Integer, Nat }
import ./divisors { divided, gcd }
import ./marking { Marking }

// A weight for each place, leaving out zeros. The weights have no common factor.
pub type Row<Place: Key + Copy + Owned> { pub readonly weights: Map<Place, Integer> }

// How much a transition changes the total of the row at some position.
type Imbalance { at: Size, amount: Integer }

// Makes the row that counts just one place's tokens.
pub fn Row.of_place(place: Place) -> Row<Place> {
  Row { weights: Map.of_pairs([(place, Integer.from_int(1))]) }
}

// Replaces independent rows with a basis for those of their combinations that a transition
// doesn't change.
pub fn balance<Place: Key + Copy + Owned>(
  edit rows: List<Row<Place>>,
  inputs: Marking<Place>,
  outputs: Marking<Place>,
) {
  var imbalances = List<Imbalance>()
  for at, row in rows {
    amount = row.total(outputs).sub(row.total(inputs))
    if not amount.is_zero() { imbalances.push(Imbalance { at, amount }) }
  }

  pivot = imbalances.swap_remove(choose_pivot(rows, imbalances) else return)
  for other in imbalances {
    rows.edit_two(
      other.at,
      pivot.at,
      (edit row, edit pivot_row) => row.cancel(other.amount, pivot_row, pivot.amount),
    )
  }

  _ = rows.remove(pivot.at)
}

// A pivot is added to the rows of the other sign and subtracted from those of its own, so one with
// the rarer sign leads to fewer negative weights. Of those, the shortest is the least work.
fn choose_pivot<Place: Key + Copy + Owned>(rows: [Row<Place>], imbalances: [Imbalance]) -> Int? {
  losses = imbalances.count(each => each.amount.negative)
  gains = imbalances.size - losses
  imbalances.find_min_by(
    each => (if each.amount.negative { losses } else { gains }, rows[each.at].weights.size)
  )
}

fn Row.total(self, marking: Marking<Place>) -> Integer {
  var total = Integer.from_int(0)
  for place, count in marking.counts {
    if @weights.get(place) is some(weight) { total = total.add(weight.mul_int(count)) }
  }

  total
}

// Combines this row with the pivot so that their imbalances, which aren't 0, cancel out.
fn Row.cancel(edit self, imbalance: Integer, pivot: Row<Place>, pivot_imbalance: Integer) {
  common = gcd(imbalance.magnitude, pivot_imbalance.magnitude)
  own_factor = divided(pivot_imbalance.abs(), common)
  pivot_factor = divided(imbalance.mul_int(-pivot_imbalance.sign()), common)
  if own_factor.to_int() != 1 {
    for _, edit weight in @weights { weight = weight.mul(own_factor) }
  }

  for place, weight in pivot.weights {
    term = weight.mul(pivot_factor)
    sum = if @weights.get(place) is some(own) { own.add(term) } else { term }
    if sum.is_zero() { @weights.swap_remove(place) } else { @weights[place] = sum }
  }

  @remove_common_factor()
}

fn Row.remove_common_factor(edit self) {
  var common = Nat.from_u64(0)
  for _, weight in @weights {
    common = gcd(weight.magnitude, common)
    if common.to_u64() == 1 { return }
  }

  for _, edit weight in @weights { weight = divided(weight, common) }
}
