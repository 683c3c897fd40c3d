type Omegas = Int where 0 <= it <= 3
type Step = push(Omegas) | pop

test "the state with the most omegas is next, and the earliest of those" (steps: List<Step>) {
  var pending = Pending.new(), waiting = List<(Size, Omegas)>()
  for at, step in steps {
    match step {
      :push(omegas) => {
        pending.push(at, omegas)
        waiting.push((at, omegas))
      }
      :pop => {
        next = waiting.find_min_by(((position, omegas)) => (-omegas, position))
        expect pending.pop() == next.map(found => waiting.remove(found).0)
      }
    }

    expect pending.is_empty() == waiting.is_empty()
  }
}
