// A limit on a search's work. A unit is about one place's count or one arc being read.

pub data OutOfBudget {}

pub data Budget { left: Int }

// Pays for work that's about to be done on a list of this size. An empty one isn't free.
pub fn Budget.spend(edit self, size: Size) fails OutOfBudget {
  claim succeeds == (size < old @left)
  claim @left == if succeeds { old @left - (size + 1) } else { old @left }

  if @left <= size { fail OutOfBudget {} }
  @left -= size + 1
}

// Pays for a number of steps that each cost the same.
pub fn Budget.spend_each(edit self, count: Size, cost: Size) fails OutOfBudget {
  claim @remains_of(old self)
  claim if succeeds { @spent_since(old self) > count * cost }

  units = count.checked_mul(cost) else fail OutOfBudget {}
  if @left <= units { fail OutOfBudget {} }
  @left -= units + 1
}

// How much has been paid since an earlier time.
pub spec fn Budget.spent_since(self, earlier: Budget) -> Int { earlier.left - @left }

// Whether this is what's left of an earlier budget, which hasn't been overdrawn.
pub spec fn Budget.remains_of(self, earlier: Budget) -> Bool {
  min(earlier.left, 0) <= @left <= earlier.left
}

// Whether too little is left to pay for a state with this many places, or for one step in an index.
pub spec fn Budget.is_used_up(self, width: Int) -> Bool { @left <= max(width, 1) }
