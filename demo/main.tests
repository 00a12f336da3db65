import system { FakeLog, FakeStdout }

test "the demo reports the three bursts that have a restart" {
  var stdout = FakeStdout.new()
  code = with Console = edit stdout, Log = FakeLog.new() { main() }
  expect code == 0
  expect stdout.out.utf8_lossy().lines() == [
    "8..13 costs 0: retry timeout retry restart retry",
    "26..32 costs 1: retry timeout retry reset retry restart",
    "  adds 1 timeout or reset",
    "1..6 costs 2: retry ping reset retry restart",
    "  lacks 1 retry",
    "  adds 1 ping",
  ]
}
