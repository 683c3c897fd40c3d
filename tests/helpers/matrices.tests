// Exact linear algebra, for checking the package's totals.

import big { Integer }
import petri { Count, Net, Quantity }

pub type Matrix = List<List<Integer>>

// A net, and what each of its transitions adds to each place.
pub data Sample { net: Net<Int, Int>, changes: Matrix }

// Makes a net with this many places and no transitions.
pub fn Sample.new(places: Size) -> Sample {
  var net = Net<Int, Int>.new()
  for place in 0..places { net.add_place(place) }
  Sample { net, changes: [] }
}

// Adds a transition, which is named by its position.
pub fn Sample.add(edit self, inputs: [(Int, Count)], outputs: [(Int, Count)]) {
  @net.add_transition(@changes.size, inputs, outputs)
  var change = List.filled(@net.places().size, 0)
  for (place, weight) in inputs { change[place] -= weight }
  for (place, weight) in outputs { change[place] += weight }
  @changes.push(exact(change))
}

pub fn exact(numbers: [Int]) -> List<Integer> { numbers.map(number => Integer.from_int(number)) }

pub fn dot(weights: [Integer], amounts: [Integer]) -> Integer {
  var sum = Integer.from_int(0)
  for at, amount in amounts { sum = sum.add(amount.mul(weights[at])) }
  sum
}

pub fn weights_of(quantity: Quantity<Int>, places: Size) -> List<Integer> {
  List.filled_by(places, place => Integer.from_int(quantity.weight(place)))
}

pub fn rank(take rows: Matrix, width: Size) -> Int {
  var found = 0
  for column in 0..width {
    pivot = rows.remove(rows.find_where(row => not row[column].is_zero()) else continue)
    rows = rows.map(
      row => lowest_terms(
        List.filled_by(width, at => row[at].mul(pivot[column]).sub(pivot[at].mul(row[column])))
      )
    )
    found += 1
  }

  found
}

pub fn lowest_terms(numbers: [Integer]) -> List<Integer> {
  var common = big.Nat.zero()
  for number in numbers { common = common.gcd(number.magnitude) }
  numbers.map(number => number.div_rem_floor(common.to_integer())?.quotient else number)
}
