import system { FakeEnv, FakeLog, FakeStdout }

test "the pilot reads the long note and the correction, and not what was replaced or expired" {
  var stdout = FakeStdout.new()
  code = with Console = edit stdout, Log = FakeLog.new(), Env = FakeEnv.new() { main() }
  expect code == 0

  output = stdout.out.utf8_lossy()
  read = output.lines().filter(line => line.contains("PILOT READS"))
  expect read.size == 3
  expect read[0].ends_with("9 min 50 s old: {long_note}")
  expect read[1].ends_with("moose and calf at midfield.") and read[2].ends_with("Skis only.")
}
