// Random nets, and a plain model of their pools that tries every set of places.

import big { Integer }
import petri { Count }
import random
import ./matrices { Matrix, Sample, dot, lowest_terms }

fn draw_arcs(edit rng: random.Rng, places: Size, is_heavy: Bool) -> List<(Int, Count)> {
  List.filled_by(if rng.below(12) == 0 { 0 } else { 1 + rng.below(3) }, _ => {
    most = if rng.below(2) == 0 {
      1
    } else if is_heavy {
      (Int.max_value() / 3) >> rng.below(40)
    } else {
      3
    }

    (Int(rng.below(places)), Count(1 + rng.below(most)))
  })
}

// A transition has few arcs, since a net with many seldom has a pool. Heavy ones have up to 62
// bits.
pub fn draw(edit rng: random.Rng, places: Size, transitions: Size, is_heavy: Bool) -> Sample {
  var sample = Sample.new(places)
  for _ in 0..transitions {
    sample.add(draw_arcs(edit rng, places, is_heavy), draw_arcs(edit rng, places, is_heavy))
  }

  sample
}

pub fn unit(size: Size, one: Int) -> List<Integer> {
  List.filled_by(size, at => Integer.from_int(if at == one { 1 } else { 0 }))
}

// A basis of the conserved weightings that count no other places than these.
fn conserved_within(changes: Matrix, width: Size, places: [Int]) -> Matrix {
  var rows = places.map(place => unit(width, place))
  for change in changes {
    pivot = rows.remove(rows.find_where(row => not dot(row, change).is_zero()) else continue)
    rows = rows.map(row => {
      (own, other) = (dot(pivot, change), dot(row, change))
      lowest_terms(List.filled_by(width, at => row[at].mul(own).sub(pivot[at].mul(other))))
    })
  }

  rows
}

// Some places have a pool if they conserve just one total, whose weights all have the same sign.
pub fn pools(changes: Matrix, width: Size) -> Matrix {
  var sets: List<List<Int>> = [[]]
  for place in 0..width { sets += sets.map(set => set + [Int(place)]) }

  var found = Matrix()
  for places in sets.sorted() {
    [only] = conserved_within(changes, width, places) else continue
    if places.sum(place => only[place].sign()).abs() == places.size {
      found.push(only.map(weight => weight.abs()))
    }
  }

  found
}
