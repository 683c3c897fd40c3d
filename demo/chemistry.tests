import system { FakeLog, FakeStdout }

test "the enzyme and its substrate are conserved" {
  var stdout = FakeStdout.new()
  code = with Console = edit stdout, Log = FakeLog.new() { main() }
  expect code == 0
  expect stdout.out.utf8_lossy().lines() == [
    "An enzyme that has bound its substrate can unbind or cleave.",
    "  E + ES is always 1",
    "  2 S + 2 ES + P is always 20",
  ]
}
