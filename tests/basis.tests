// The conserved quantities of larger and heavier nets, checked by exact linear algebra.

import big { Integer }
import petri { Count }
import random
import ./helpers/matrices { Sample, dot, lowest_terms, rank, weights_of }

fn draw_weight(edit rng: random.Rng, bits: Int) -> Count {
  if rng.below(3) == 0 { return 0 }
  most = Int.max_value() >> (63 - bits)
  if rng.below(8) == 0 { most } else { rng.below(most) + 1 }
}

// Each weight has up to this many bits. Some transitions undo the one before, so that not all of
// them are independent.
fn draw(edit rng: random.Rng, places: Size, transitions: Size, bits: Int) -> Sample {
  var sample = Sample.new(places)
  var inputs = List<(Int, Count)>(), outputs = List<(Int, Count)>()
  for at in 0..transitions {
    if at > 0 and rng.below(6) == 0 {
      swap(edit inputs, edit outputs)
    } else {
      inputs = List.filled_by(places, place => (Int(place), draw_weight(edit rng, bits)))
      outputs = List.filled_by(places, place => (Int(place), draw_weight(edit rng, bits)))
    }

    sample.add(inputs, outputs)
  }

  sample
}

// Expands along the first row.
fn determinant(rows: [List<Integer>]) -> Integer {
  first = rows.first() else return Integer.from_int(1)
  var sum = Integer.from_int(0)
  for at, minor in signed_minors(rows[1..], first.size) { sum = sum.add(first[at].mul(minor)) }
  sum
}

// For rows that are one short of a square, this is the only weighting that balances them all, apart
// from its multiples. It's all zeros if the rows aren't independent.
fn signed_minors(rows: [List<Integer>], width: Size) -> List<Integer> {
  List.filled_by(width, column => {
    minor = determinant(rows.map(row => row[..column] + row[column + 1..]))
    if column % 2 == 0 { minor } else { minor.neg() }
  })
}

// By Hadamard's bound, no minor of these nets is beyond an Int, so none of them may overflow.
test "a larger net's quantities are a basis, in lowest terms and in order" (seed: u64) {
  var rng = random.new(seed)
  places = Size(1 + rng.below(14))
  sample = draw(edit rng, places, Size(rng.below(13)), 1 + rng.below(3))
  found = sample.net.conserved_quantities()
  rows = found.map(quantity => weights_of(quantity, places))
  expect rank(rows, places) == found.size and found.size == places - rank(sample.changes, places)
  for row in rows {
    expect row == lowest_terms(row) and sample.changes.all(change => dot(row, change).is_zero())
  }

  for quantity in found {
    expect quantity.weights.keys().is_sorted() and not quantity.weights.values().has(0)
  }
}

type Outcome = found | overflowed | several

// The weights are sized so that the one quantity's are near the largest Int.
fn check_single(edit rng: random.Rng) -> Outcome {
  transitions = Size(1 + rng.below(4))
  places = Size(transitions + 1)
  sample = draw(edit rng, places, transitions, min(63, 62 / transitions + rng.below(4)))
  expected = lowest_terms(signed_minors(sample.changes, places))
  if expected.all(weight => weight.is_zero()) { return :several }

  negated = expected.map(weight => weight.neg())
  found = sample.net.conserved_quantities() catch e {
    expect expected[e.place].to_int() is none or negated[e.place].to_int() is none
    return :overflowed
  }

  expect found.size == 1 and [expected, negated].has(weights_of(found[0], places))
  :found
}

test "a net's only quantity is found, unless it really is too large" (seed: u64) {
  var rng = random.new(seed)
  _ = check_single(edit rng)
}

test "such a quantity often fits, and often doesn't" {
  var rng = random.new(1)
  outcomes = List.filled_by(300, _ => check_single(edit rng))
  for wanted in [Outcome.found, :overflowed] {
    expect outcomes.count(outcome => outcome == wanted) >= 25
  }
}
