import system { FakeLog, FakeStdout }

test "the timed demo reports the tightest burst first" {
  var stdout = FakeStdout.new()
  code = with Console = edit stdout, Log = FakeLog.new() { main() }
  expect code == 0
  expect stdout.out.utf8_lossy().lines()
    == ["3..6 lasts 2, costs 0", "0..3 lasts 20, costs 2", "7..8 lasts 0, costs 6"]
}
