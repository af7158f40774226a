import system { FakeLog, FakeStdout }

test "the example's weights recover the true count of deaths" {
  var stdout = FakeStdout.new()
  code = with Console = edit stdout, Log = FakeLog.new() { main() }
  expect code == 0
  expect stdout.out.utf8_lossy() == """
    The study's traits are: relapsed.
    10063 of 20000 patients truly die within five years.
    The study sees 7285 of those deaths.
    Weighting each by 1 over its chance of staying gives 10082.

    """
}
