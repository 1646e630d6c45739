import system { FakeLog, FakeStdout }

test "the crate lands on a corner, which breaks off" {
  var stdout = FakeStdout.new()
  code = with Console = edit stdout, Log = FakeLog.new() { main() }
  expect code == 0
  output = stdout.out.utf8_lossy()
  expect output.lines()[..4] == [
    "The crate touches at a height of 8.13:",
    "  at (13.63, -0.03, 17.71), normal (0.00, 1.00, 0.00), depth 0.03",
    "  cell [0, 0, 9] breaks off",
    "The crate touches at a height of 7.75:",
  ]
}

test "the chip bounces off the wall" {
  var stdout = FakeStdout.new()
  with Console = edit stdout { throw_chip() }
  output = stdout.out.utf8_lossy()
  expect output.lines().filter(line => not line.starts_with(" ")) == [
    "After frame 1, the chip is at (-2.00, 10.00, 10.00)",
    "The chip hits 21% into frame 2:",
    "After frame 2, the chip is at (-0.94, 10.00, 10.00)",
    "After frame 3, the chip is at (-3.44, 10.00, 10.00)",
  ]
}
