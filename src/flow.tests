import ./marking { Count, Marking }
import ./states { Rule }

fn rule(inputs: [Int], outputs: [Int]) -> Rule {
  Rule {
    inputs: Marking<Int>.of(inputs.map(place => (place, Count(1)))),
    outputs: Marking<Int>.of(outputs.map(place => (place, Count(1)))),
  }
}

test "a place comes after all that the rule which feeds it needs" {
  net = NumberedNet {
    rules: [rule([1, 3], [0]), rule([2], [1]), rule([], [3])],
    start: [0, 0, 1, 0],
  }

  expect Flow.new(net).sorted(0, 4) == [3, 2, 1, 0]
  expect Flow.new(net).sorted(4, 3) == [2, 1, 0]
}

test "a ring is followed all the way round, wherever its tokens are" {
  rules = [rule([1], [0]), rule([0], [2]), rule([3], [1]), rule([2], [3])]
  net = NumberedNet { rules, start: [each(0, 1), 0, 0, 0] }
  expect Flow.new(net).sorted(0, 4) == [0, 2, 3, 1]
  full = NumberedNet { rules, start: [1, 1, 1, 1] }
  expect Flow.new(full).sorted(0, 4) == [0, 2, 3, 1]
}

// Bland's rule depends on this.
test "no two columns have the same rank" (arcs: List<[u8; 4]>, start: [Bool; 5]) {
  rules = arcs.map(ends => {
    places = ends[..].map(end => Int(end) % 7)
    rule(places[..2].filter(place => place < 5), places[2..].filter(place => place < 5))
  })

  flow = Flow.new(NumberedNet { rules, start: start[..].map(has => u64(if has { 1 } else { 0 })) })
  columns = List.filled_by(5 + rules.size, column => Int(column))
  expect columns.map(column => flow.rank(column)).sorted() == columns
}
