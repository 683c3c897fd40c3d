import system { FakeLog, FakeStdout }

test "the queue piles up until it's given slots" {
  var stdout = FakeStdout.new()
  code = with Console = edit stdout, Log = FakeLog.new() { main() }
  expect code == 0
  expect stdout.out.utf8_lossy().lines() == [
    "A shop that takes every order:",
    "  queue can pile up forever",
    "  printing holds at most 2",
    "  10 orders can wait beside an idle printer",
    "A shop with five slots in its queue:",
    "  queue holds at most 5",
    "  printing holds at most 2",
    "  10 orders can't wait beside an idle printer",
  ]
}
