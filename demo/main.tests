import system { FakeLog, FakeStdout }

test "the demo shows the truth beside what was seen" {
  var stdout = FakeStdout.new()
  code = with Console = edit stdout, Log = FakeLog.new() { main() }
  expect code == 0

  // These are exact, so that a change in what a seed draws doesn't go unnoticed.
  lines = stdout.out.utf8_lossy().lines().map(line => "{line}")
  expect lines[0] == "1628 of 10000 pumps failed before they could enter."
  expect lines[1] == "3349 of the other 8372 are unfinished, at a dropout rate of 0.091 a year."
  expect lines[4] == " 0   4.59       7.04  seizure between 6.69 and 7.08"
  expect lines[5] == " 2   2.72      11.32  dropped out, last seen at 4.14"
}
