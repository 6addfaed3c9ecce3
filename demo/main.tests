import system { FakeLog, FakeStdout }

test "the demo prints the transitions that its cores show" {
  var stdout = FakeStdout.new()
  code = with Console = edit stdout, Log = FakeLog.new() { main() }
  expect code == 0

  printed = stdout.out.utf8_lossy()
  expect printed.contains("""
    Observed  gravel  sand  mud  coal
    gravel         0     3    0     0
    sand           0     0    5     0
    mud            1     0    0     2
    coal           1     0    0     0
    """)
  expect printed.contains("12 transitions were seen") and printed.contains("would add 2.")
}
