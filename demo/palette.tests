import system { FakeLog, FakeStdout }

test "the picture is redrawn with a palette of 16 colours" {
  var stdout = FakeStdout.new()
  code = with Console = edit stdout, Log = FakeLog.new() { main() }
  expect code == 0

  text = stdout.out.utf8_lossy()
  lines = text.lines()
  expect lines.size == 2 * (height + 1)
  expect lines[0] == "398 colours" and lines[height + 1] == "16 colours"
}
