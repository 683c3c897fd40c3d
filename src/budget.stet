// A limit on a search's work. A unit is about one place's count or one arc being read.

pub data OutOfBudget {}

pub data Budget { left: Int }

// Pays for work that's about to be done on a list of this size. An empty one isn't free.
pub fn Budget.spend(edit self, size: Size) fails OutOfBudget {
  if @left <= size { fail OutOfBudget {} }
  @left -= size + 1
}
