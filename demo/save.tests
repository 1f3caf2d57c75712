import system { FakeLog, FakeStdout }

test "the ship is where it was after loading" {
  var stdout = FakeStdout.new()
  code = with Console = edit stdout, Log = FakeLog.new() { main() }
  expect code == 0
  expect stdout.out.utf8_lossy().lines() == [
    "Saved: [3, 2, 1000, 0, 40, 0, 1, 0, 0, 0, 0, 1000000, 0, 400, 0, 1, 0, 0, 0]",
    "Before: 1000157 from the star",
    "Loaded: 1000157 from the star",
  ]
}
