// A limit on a search's work. A unit is about one place's count or one arc being read.

pub data OutOfBudget {}

pub data Budget { left: Int }

// Pays for work that's about to be done on a list of this size. An empty one isn't free.
pub fn Budget.spend(edit self, size: Size) fails OutOfBudget {
  claim succeeds == (size < old @left)
  claim @left == if succeeds { old @left - (size + 1) } else { old @left }

  if @left <= size { fail OutOfBudget {} }
  @left -= size + 1
}

// Pays for a number of steps that each cost the same.
pub fn Budget.spend_each(edit self, count: Size, cost: Size) fails OutOfBudget {
  claim @remains_of(old self)
  claim if succeeds { @spent_since(old self) > count * cost }

  units = count.checked_mul(cost) else fail OutOfBudget {}
  if @left <= units { fail OutOfBudget {} }
  @left -= units + 1
}

// Takes a share out for work that mustn't spend more, or all that's left if that's less.
pub fn Budget.split_off(edit self, share: Int) -> Budget {
  proved require share >= 0 and @left >= 0
  claim result.left == min(share, old @left) and @left == old @left - result.left

  part = Budget { left: min(share, @left) }
  @left -= part.left
  part
}

// Puts back what's left of such a share.
pub fn Budget.put_back(edit self, rest: Budget) {
  proved require rest.left >= 0 and @left + rest.left <= Int.max_value()
  claim @left == old @left + rest.left

  @left += rest.left
}

// How much has been paid since an earlier time.
pub spec fn Budget.spent_since(self, earlier: Budget) -> Int { earlier.left - @left }

// Whether this is what's left of an earlier budget, which hasn't been overdrawn.
pub spec fn Budget.remains_of(self, earlier: Budget) -> Bool {
  min(earlier.left, 0) <= @left <= earlier.left
}

// Whether too little is left to pay for a state with this many places, or for one step in an index.
pub spec fn Budget.is_used_up(self, width: Int) -> Bool { @left <= max(width, 1) }
