import system { FakeLog, FakeStdout }

test "the demo fits its line, and shows a refusal" {
  var stdout = FakeStdout.new()
  code = with Console = edit stdout, Log = FakeLog.new() { main() }
  printed = stdout.out.utf8_lossy()
  expect code == 0
  expect printed.contains("slope = 3/2\nstart = 5/4\nThe worst error is then 1/4.\n")
  expect printed.contains("Refused: the maximum at objective can only be minimized")
}
