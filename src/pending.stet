// The states that are waiting to be expanded, by their positions.
//
// A state with more omegas is likely to cover others, which then needn't be expanded at all. So
// those come out first. A queue for each number of omegas does that in a time that doesn't depend
// on how many states are waiting.

// Which comes out first, of the states that have the most omegas.
pub type Order = oldest_first | newest_first

pub type Pending { order: Order, by_omegas: List<Deque<Size>> }

pub fn Pending.new(order: Order) -> Pending {
  claim every at: Int { not result.has(at) }

  Pending { order, by_omegas: [] }
}

pub fn Pending.push(edit self, at: Size, omegas: Size) {
  claim every each: Int { @has(each) == (each == at or (old self).has(each)) }

  while @by_omegas.size <= omegas { @by_omegas.push(Deque()) }
  @by_omegas[omegas].push_back(at)
}

pub fn Pending.is_empty(self) -> Bool { @by_omegas.all(queue => queue.is_empty()) }

// Returns the position that's next.
pub fn Pending.peek(self) -> Size? {
  claim if result is some(at) { @has(at) } else { @is_empty() }

  omegas = try @by_omegas.find_last_where(queue => not queue.is_empty())
  match @order {
    :oldest_first => @by_omegas[omegas].first()
    :newest_first => @by_omegas[omegas].last()
  }
}

// Removes and returns the position that's next.
pub fn Pending.pop(edit self) -> Size? {
  claim result == (old self).peek()
  claim (result is none) == (old self).is_empty()
  claim every each: Int { (old self).has(each) == (result == each or @has(each)) }

  omegas = try @by_omegas.find_last_where(queue => not queue.is_empty())
  match @order {
    :oldest_first => @by_omegas[omegas].pop_front()
    :newest_first => @by_omegas[omegas].pop_back()
  }
}

pub spec fn Pending.has(self, at: Int) -> Bool {
  any queue in @by_omegas {
    any each in queue.items() { each == at }
  }
}
