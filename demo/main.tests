import system { FakeLog, FakeStdout }

test "the demo prints the transitions that its cores show, and their order" {
  var stdout = FakeStdout.new()
  code = with Console = edit stdout, Log = FakeLog.new() { main() }
  expect code == 0

  printed = stdout.out.utf8_lossy()
  expect printed.contains("""
    Observed  gravel  sand  mud  coal
    gravel         0     3    0     0
    sand           0     0    5     0
    mud            1     0    0     2
    coal           1     0    0     0
    """)
  expect printed.contains("12 transitions were seen") and printed.contains("would add 2.")
  expect printed.contains("Without the 2 beds under 0.5 thick, there are 10.")
  expect printed.contains("""
    At a level of 0.1, the succession is ordered.
    Chi-square is 17.98 on 5 degrees of freedom, and p is 0.0030.
    12 of 12 possible cells are small. If many are, p is rough.
    Preferred: sand to mud (seen 5, expected 3.03, tail probability 0.082)
    Preferred: gravel to sand (seen 3, expected 1.07, tail probability 0.046)
    The typical succession is gravel, sand, mud.
    """)
}
