import system { FakeLog, FakeStdout }

test "the crate lands on a corner, which breaks off" {
  var stdout = FakeStdout.new()
  code = with Console = edit stdout, Log = FakeLog.new() { main() }
  expect code == 0
  output = stdout.out.utf8_lossy()
  expect output.lines()[..4] == [
    "The crate touches at a height of 8.13:",
    "  at (13.63, -0.03, 17.71), normal (0.00, 1.00, 0.00), depth 0.03",
    "  cell [0, 0, 9] breaks off",
    "The crate touches at a height of 7.75:",
  ]
}
