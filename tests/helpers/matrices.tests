// Exact linear algebra, for checking the package's totals.

import big { Integer }
import petri { Net, Quantity }

pub type Matrix = List<List<Integer>>

// A net, and what each of its transitions adds to each place.
pub data Sample { net: Net<Int, Int>, changes: Matrix }

pub fn weights_of(quantity: Quantity<Int>, places: Size) -> List<Integer> {
  List.filled_by(places, place => Integer.from_int(quantity.weight(place)))
}

pub fn rank(take rows: Matrix, width: Size) -> Int {
  var found = 0
  for column in 0..width {
    pivot = rows.remove(rows.find_where(row => not row[column].is_zero()) else continue)
    rows = rows.map(
      row => lowest_terms(
        List.filled_by(width, at => row[at].mul(pivot[column]).sub(pivot[at].mul(row[column])))
      )
    )
    found += 1
  }

  found
}

pub fn lowest_terms(numbers: [Integer]) -> List<Integer> {
  var common = big.Nat.zero()
  for number in numbers { common = common.gcd(number.magnitude) }
  numbers.map(number => number.div_rem_floor(common.to_integer())?.quotient else number)
}
