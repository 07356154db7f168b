import system { FakeLog, FakeStdout }

test "the pump's three states are found among wild readings, and a hot idle pump is unusual" {
  var stdout = FakeStdout.new()
  code = with Console = edit stdout, Log = FakeLog.new() { main() }
  expect code == 0
  expect stdout.out.utf8_lossy().lines() == [
    "49,951 readings near 1800 rpm and 55 C",
    "21,416 readings near 600 rpm and 30 C",
    "14,285 readings near 3000 rpm and 80 C",
    "740 readings set aside, averaging 5440 rpm and 104 C",
    "1790 rpm at 56 C is typical",
    "600 rpm at 75 C is unusual",
  ]
}
