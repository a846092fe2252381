import system { FakeLog, FakeStdout }

test "the demo refills twice, and is refused once" {
  var stdout = FakeStdout.new()
  code = with Console = edit stdout, Log = FakeLog.new() { main() }
  expect code == 0
  expect stdout.out.utf8_lossy() == """
    With springs of [1, 2, 3]:
       1  -1   .   .
      -1   3  -2   .
       .  -2   5  -3
       .   .  -3   3
    Stretching each by 1 takes forces of [-1, -1, -1, 3]
    With springs of [5, 5, 1]:
       5  -5   .   .
      -5  10  -5   .
       .  -5   6  -1
       .   .  -1   1
    Stretching each by 1 takes forces of [-5, 0, 4, 1]
    With a spring missing, the plan is for 12 triples, but was given 8

    """
}
