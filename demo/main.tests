import system { FakeLog, FakeStdout }

test "the demo finds Halley's visits, and Earth hasn't drifted" {
  var stdout = FakeStdout.new()
  code = with Console = edit stdout, Log = FakeLog.new() { main() }
  expect code == 0

  text = stdout.out.utf8_lossy()
  expect text.contains("*o\n")
  expect text.contains("1985-12-31T23:09:44.000Z inward\n  1986-03-20T00:50:17.000Z outward\n")
  expect text.count("(147006740, -5232443) km, at (3815, 108964) km/h") == 2
}
