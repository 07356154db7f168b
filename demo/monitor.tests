import system { FakeLog, FakeStdout }

test "the pump's three states are found among wild readings, and a hot idle pump is unusual" {
  var stdout = FakeStdout.new()
  code = with Console = edit stdout, Log = FakeLog.new() { main() }
  expect code == 0
  expect stdout.out.utf8_lossy().lines() == [
    "50,345 readings near 1800 rpm and 55 C",
    "21,576 readings near 600 rpm and 30 C",
    "14,385 readings near 3000 rpm and 80 C",
    "1 reading near 1183 rpm and 61 C",
    "1 reading near 1197 rpm and 109 C",
    "1 reading near 5782 rpm and 756 C",
    "1 reading near 25450 rpm and 934 C",
    "82 readings pooled as strays, averaging 35172 rpm and 502 C",
    "1790 rpm at 56 C is typical",
    "600 rpm at 75 C is unusual",
  ]
}
