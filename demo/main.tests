import system { FakeLog, FakeStdout }

test "the demo reports each machine's runs, and the doubled stop" {
  var stdout = FakeStdout.new()
  code = with Console = edit stdout, Log = FakeLog.new() { main() }
  expect code == 0
  expect stdout.out.utf8_lossy().lines() == [
    "kiln: 08:00 (inferred: period_edge) to 08:20, 20 min active, 0 paused",
    "lathe: 08:30 to 10:00, 75 min active, 15 paused",
    "press: 08:45 to 10:45 (inferred: timeout), 120 min active, 0 paused",
    "kiln: 11:00 to 12:00 (inferred: period_edge), 60 min active, 0 paused",
    "line 7 (lathe) fits nowhere: not_started",
  ]
}
