import system { FakeLog, FakeStdout }

test "the ship flies three orbits under one number, and keeps its probe" {
  var stdout = FakeStdout.new()
  code = with Console = edit stdout, Log = FakeLog.new() { main() }
  expect code == 0
  expect stdout.out.utf8_lossy().lines() == [
    "Parked: 6800 km from Earth",
    "Halfway: 31443626 km from Mars",
    "Arrived: 3800 km from Mars",
    "The probe is still 2 km away",
  ]
}
