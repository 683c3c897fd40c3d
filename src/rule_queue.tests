type Position = Int where 0 <= it < 4

test "every rule stays in the queue, and those that were followed least come first" (
  followed: List<Position>,
) {
  var queue = RuleQueue.new(4), times = [0; 4]
  for done, at in followed {
    times[queue.entries[at].step] += 1
    queue.note_followed(at, proof_only(done + 1))
    expect queue.entries.map(entry => entry.step).sorted() == [0, 1, 2, 3]
    expect queue.entries.map(entry => times[entry.step]).is_sorted()
  }
}
