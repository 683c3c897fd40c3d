type Omegas = Int where 0 <= it <= 3
type Step = push(Omegas) | pop

test "the state with the most omegas is next, and the oldest or newest of those" (
  order: Order,
  steps: List<Step>,
) {
  var pending = Pending.new(order), waiting = List<(Size, Omegas)>()
  for at, step in steps {
    match step {
      :push(omegas) => {
        pending.push(at, omegas)
        waiting.push((at, omegas))
      }
      :pop => {
        direction = if order == :oldest_first { 1 } else { -1 }
        next = waiting.find_min_by(((position, omegas)) => (-omegas, direction * position))
        expect pending.peek() == next.map(found => waiting[found].0)
        expect pending.pop() == next.map(found => waiting.remove(found).0)
      }
    }

    expect pending.is_empty() == waiting.is_empty()
  }
}
