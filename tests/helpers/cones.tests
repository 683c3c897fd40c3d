// Random nets, and a plain model of their pools that tries every set of places.

import big { Integer }
import petri { Count, Net }
import random
import ./matrices { Matrix, Sample, lowest_terms }

fn draw_arcs(edit rng: random.Rng, places: Size, is_heavy: Bool) -> List<(Int, Count)> {
  List.filled_by(if rng.below(12) == 0 { 0 } else { 1 + rng.below(3) }, _ => {
    most = if rng.below(2) == 0 {
      1
    } else if is_heavy {
      (Int.max_value() / 3) >> rng.below(40)
    } else {
      3
    }

    (Int(rng.below(places)), Count(1 + rng.below(most)))
  })
}

// A transition has few arcs, since a net with many seldom has a pool. Heavy ones have up to 62
// bits.
pub fn draw(edit rng: random.Rng, places: Size, transitions: Size, is_heavy: Bool) -> Sample {
  var net = Net<Int, Int>.new(), changes = Matrix()
  for place in 0..places { net.add_place(place) }
  for at in 0..transitions {
    net.add_transition(
      at,
      draw_arcs(edit rng, places, is_heavy),
      draw_arcs(edit rng, places, is_heavy),
    )
    changes.push(
      List.filled_by(
        places,
        place => Integer.from_int(net.produces(at, place) - net.consumes(at, place)),
      )
    )
  }

  Sample { net, changes }
}

pub fn dot(weights: [Integer], amounts: [Integer]) -> Integer {
  var sum = Integer.from_int(0)
  for at, amount in amounts { sum = sum.add(amount.mul(weights[at])) }
  sum
}

pub fn unit(size: Size, one: Int) -> List<Integer> {
  List.filled_by(size, at => Integer.from_int(if at == one { 1 } else { 0 }))
}

// A basis of the conserved weightings that count no other places than these.
fn conserved_within(changes: Matrix, width: Size, places: [Int]) -> Matrix {
  var rows = places.map(place => unit(width, place))
  for change in changes {
    pivot = rows.remove(rows.find_where(row => not dot(row, change).is_zero()) else continue)
    rows = rows.map(row => {
      (own, other) = (dot(pivot, change), dot(row, change))
      lowest_terms(List.filled_by(width, at => row[at].mul(own).sub(pivot[at].mul(other))))
    })
  }

  rows
}

// Some places have a pool if they conserve just one total, whose weights all have the same sign.
pub fn pools(changes: Matrix, width: Size) -> Matrix {
  var sets: List<List<Int>> = [[]]
  for place in 0..width { sets += sets.map(set => set + [Int(place)]) }

  var found = Matrix()
  for places in sets.sorted() {
    [only] = conserved_within(changes, width, places) else continue
    if places.sum(place => only[place].sign()).abs() == places.size {
      found.push(only.map(weight => weight.abs()))
    }
  }

  found
}
