import ./states { omega }

type Level = Int where 0 <= it <= 9

// The top level stands for omega.
fn state_of(levels: [Level; 3]) -> State {
  levels.map(level => if level == 9 { omega } else { u64(level) })
}

test "a lookup finds a cover exactly when a scan does" (
  added: List<[Level; 3]>,
  targets: List<[Level; 3]>,
  first: Level,
) {
  var budget = Budget { left: Int.max_value() }, index = StateIndex.new([4, 4, 4])
  for state in added.map(state_of) {
    if not index.states.has(state) { index.add(state, edit budget) }
  }

  for target in (targets + added).map(state_of) {
    scanned = List
      .filled_by(index.states.size, at => at)
      .filter(
        at => at >= first and every place in 0..3 { index.states[at][place] >= target[place] }
      )
    if index.find_cover(target, first, edit budget) is some(at) {
      expect scanned.has(at)
    } else {
      expect scanned.is_empty()
    }
  }
}

test "a lookup is cheap even if the states were added in order" {
  var budget = Budget { left: Int.max_value() }, index = StateIndex.new([0, 10_000])
  for moved in 1..=10_000 { index.add([u64(moved), u64(10_000 - moved)], edit budget) }
  budget = Budget { left: 200 }
  expect index.find_cover([7000, 3001], 0, edit budget) is none
}

test "a lookup pays for each state that it passes" {
  var budget = Budget { left: Int.max_value() }, index = StateIndex.new([0, 1000])
  for moved in 1..=1000 { index.add([u64(moved), u64(1000 - moved)], edit budget) }

  // Every state covers this target, so no fork can be skipped, but all of them are ignored.
  budget = Budget { left: 1000 * 2 }
  expect index.find_cover([0, 0], 1001, edit budget) fails OutOfBudget {}
}
