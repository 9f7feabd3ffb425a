import system { FakeLog, FakeStdout }

test "the hero only gets past the door once the search has widened" {
  var stdout = FakeStdout.new()
  code = with Console = edit stdout, Log = FakeLog.new() { main() }
  expect code == 0
  printed = stdout.out.utf8_lossy()
  expect printed.contains("A plan of 62 moves:") and printed.contains("SSSS reaches the exit")
  expect printed.contains("width 2: kept 62 states, pruned 60, saw 154 combinations")
}
