// Ranks a net's places and rules in the order that its tokens could get to them.
//
// That follows from the arcs and the start, so work that's done in this order depends little on how
// the net was entered. Any order gives the same answers, so no proof needs to know which this is.

import ./numbered_net { NumberedNet }

// The rank of each column. As with their numbers, every place's is below every rule's.
pub type Flow { ranks: List<Size> }

// A rule is reached once all of its inputs are, and a place once any rule that feeds it is. This
// follows the tokens from one origin as far as it can before it takes up the next, in linear time.
pub fn Flow.new(net: NumberedNet) -> Flow {
  claim never panics
  claim terminates

  width = net.start.size
  var onward = List.filled(width + net.rules.size, List<Int>())
  var awaited = List.filled(onward.size, Size(1))
  for step, rule in net.rules {
    for place, _ in rule.inputs.counts { onward[place].push(width + step) }
    onward[width + step] = rule.outputs.counts.keys()
    awaited[width + step] = max(rule.inputs.counts.size, 1)
  }

  var arrivals = origins(net).reversed(), reached = List<Int>()
  while arrivals.pop() is some(column) {
    decreases arrivals.size + onward.sum(columns => columns.size)
    invariant onward.size == awaited.size
      and every columns in onward { are_below(columns, awaited.size) }
    invariant are_below(arrivals, awaited.size) and are_below(reached, awaited.size)

    if awaited[column] == 0 { continue }
    awaited[column] -= 1
    if awaited[column] == 0 {
      reached.push(column)
      arrivals.append(replace(edit onward[column], []))
    }
  }

  var ranks = List.filled(onward.size, Size(0))
  columns = reached.filter(column => column < width) + reached.filter(column => column >= width)
  for rank, column in columns { ranks[column] = rank }
  Flow { ranks }
}

// Returns the rules that need nothing and the places that start with tokens. Then come the other
// places, in case no token can get to them.
fn origins(net: NumberedNet) -> List<Int> {
  claim are_below(result, net.start.size + net.rules.size)

  var columns = List<Int>()
  for step, rule in net.rules {
    if rule.inputs.counts.is_empty() { columns.push(net.start.size + step) }
  }

  for place, count in net.start {
    if count > 0 { columns.push(place) }
  }

  for place, count in net.start {
    if count == 0 { columns.push(place) }
  }

  columns
}

// Returns a column's rank. One that's neither a place's nor a rule's keeps its own number.
pub fn Flow.rank(self, column: Int) -> Int { @ranks.get(column) else column }

// Puts some columns that are side by side in this order, and returns how far each is from `first`.
pub fn Flow.sorted(self, first: Size, count: Size) -> List<Size> {
  claim every offset in result { offset < count }
  claim every offset in 0..count { result.has(offset) }

  var offsets = List.filled_by(count, offset => Size(offset))
  offsets.sort_by_int(offset => @rank(first + offset))
  offsets
}

spec fn are_below(columns: [Int], end: Int) -> Bool {
  every column in columns { 0 <= column < end }
}
