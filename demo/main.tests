import system { FakeLog, FakeStdout }

test "the demo shows a conflict that comes and goes" {
  set_time_limit(120s)
  var stdout = FakeStdout.new()
  with Console = edit stdout, Log = FakeLog.new() { run(:capacity) }
  rows = stdout.out.utf8_lossy().lines().map(line => line.contains("conflict"))
  expect rows.size == 14 and not rows[5] and rows[9] and not rows[13]
}
