// A net and its start, with the places numbered, and what its rules do to weighted totals.

import ./states { Rule, State }

pub data NumberedNet { rules: List<Rule>, start: State }
  where start.all(count => count <= u64(Int.max_value()))
    and rules.all(rule => rule.has_places_below(start.size))

// A total is written in columns. The first are the places, and have their weights. After those,
// each rule has a column for how much it lowers the total. This one has its value at the start.
pub const value_column = -1

pub fn NumberedNet.is_place(self, column: Int) -> Bool { 0 <= column < @start.size }
