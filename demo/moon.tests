import system { FakeLog, FakeStdout }

test "the Moon is where mpmath puts it" {
  var stdout = FakeStdout.new()
  code = with Console = edit stdout, Log = FakeLog.new() { main() }
  expect code == 0
  expect stdout.out.utf8_lossy().lines()
    == ["From Earth, the Moon is at (-217512, 297379, 640) km", "It's 147581146 km from the Sun"]
}
