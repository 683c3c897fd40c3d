import ./states { omega }

// These states come from no net, so the arguments that only proofs read are left empty.

type Level = Int where 0 <= it <= 5

test "shortcuts miss no ancestor" (steps: List<([Level; 2], Bool)>, levels: [Level; 2]) {
  var found: List<State> = [[5, 5]], parents: List<Size?> = [none], ancestry = Ancestry.new([5, 5])
  for (counts, is_sibling) in steps {
    parent = Size(found.size - if is_sibling and found.size > 1 { 2 } else { 1 })
    found.push(counts.map(count => u64(count)))
    parents.push(parent)
    ancestry.add(found[found.size - 1], parent, proof_only([]), proof_only([]))
  }

  successor = levels.map(count => u64(count))
  for parent in 0..found.size {
    var expected = copy successor, ancestor: Size? = parent, budget = Budget { left: 1_000_000 }
    while ancestor is some(at) {
      if covers(expected, found[at]) { accelerate(edit expected, found[at]) }
      ancestor = parents[at]
    }

    expect ancestry.accelerated(found, successor, parent, edit budget, proof_only([])) == expected
  }
}

test "one distant ancestor is found cheaply" {
  var found: List<State> = [[10_000, 0]], ancestry = Ancestry.new([10_000, 0])
  for moved in 1..=10_000 {
    found.push([u64(10_000 - moved), u64(moved)])
    ancestry.add(found[moved], moved - 1, proof_only([]), proof_only([]))
  }

  var budget = Budget { left: 300 }
  expect ancestry.accelerated(found, [10_001, 0], 10_000, edit budget, proof_only([])) == [omega, 0]
}

test "acceleration pays for each ancestor that it's compared with" {
  var found: List<State> = [[1000, 0]], ancestry = Ancestry.new([1000, 0])
  for moved in 1..=1000 {
    found.push([u64(1000 - moved), u64(moved)])
    ancestry.add(found[moved], moved - 1, proof_only([]), proof_only([]))
  }

  // This covers every ancestor, so no shortcut can be taken.
  var budget = Budget { left: 1000 * 2 }
  expect ancestry.accelerated(
    found,
    [1000, 1000],
    1000,
    edit budget,
    proof_only([]),
  ) fails OutOfBudget {}
}
