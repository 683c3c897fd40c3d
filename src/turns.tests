type Position = Int where 0 <= it < 4

test "every rule keeps its turn, and those that were followed least come first" (
  followed: List<Position>,
) {
  var turns = Turns.new(4), times = [0; 4]
  for done, at in followed {
    times[turns.queue[at].step] += 1
    turns.note(at, proof_only(done + 1))
    expect turns.queue.map(turn => turn.step).sorted() == [0, 1, 2, 3]
    expect turns.queue.map(turn => times[turn.step]).is_sorted()
  }
}
