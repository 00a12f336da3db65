import system { FakeLog, FakeStdout }

test "the timed demo reports the tightest burst first, and the best of each period" {
  var stdout = FakeStdout.new()
  code = with Console = edit stdout, Log = FakeLog.new() { main() }
  expect code == 0
  expect stdout.out.utf8_lossy().lines() == [
    "3..6 lasts 2, costs 0",
    "0..3 lasts 20, costs 2",
    "7..8 lasts 0, costs 6",
    "3..6 is the best of its ten minutes",
    "7..8 is the best of its ten minutes",
  ]
}
