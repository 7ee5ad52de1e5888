import system { FakeLog, FakeStdout }

// The pattern was simulated with a = 4.9134 and c = 5.4052, and errors of 0.004°.
test "the demo rejects the misindexed line, and finds quartz's cell" {
  var stdout = FakeStdout.new()
  code = with Console = edit stdout, Log = FakeLog.new() { main() }
  printed = stdout.out.utf8_lossy()
  expect code == 0
  expect printed.lines().filter(line => line.ends_with("rejected"))
    == ["1 0 3  54.875    -0.453  rejected"]
  expect printed.ends_with("a = 4.9132 ± 0.0001 Å\nc = 5.4052 ± 0.0002 Å\n")
}
