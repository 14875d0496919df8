import system { FakeEnv, FakeLog, FakeStdout }

test "the pilot reads the closure before the long note, and nothing that was replaced or expired" {
  var stdout = FakeStdout.new()
  code = with Console = edit stdout, Log = FakeLog.new(), Env = FakeEnv.new() { main() }
  expect code == 0

  output = stdout.out.utf8_lossy()
  read = output.lines().filter(line => line.contains("PILOT READS"))
  expect read.size == 4
  expect read[0].ends_with("(closures, urgent), 3 min 50 s old: CLOSED: grader on the runway.")
  expect read[1].ends_with("(conditions, routine), 9 min 50 s old: {long_note}")
  expect read[2].ends_with("moose and calf at midfield.") and read[3].ends_with("Skis only.")

  // The note was half sent when the closure was posted.
  expect output.cut_text("posts (closures").0.contains("piece")
}
