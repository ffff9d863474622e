import system { FakeLog, FakeStdout }

test "the machine keeps the good updates, and ends the week running one" {
  var stdout = FakeStdout.new()
  code = with Console = edit stdout, Log = FakeLog.new() { main() }
  expect code == 0

  story = stdout.out.utf8_lossy()
  expect story.lines().filter_map(line => line.strip_prefix("  Booted ")) == [
    "v1 (idle).", "v2 (on_trial).", "v2 (confirmed).", "v4 (on_trial).", "v2 (reverted).",
    "v2 (idle).", "v5 (on_trial).",
  ]
  expect story.count("Unplugged while installing") == 2
  expect story.count("Unplugged while reverting") == 1
  expect story.contains("refused: the image doesn't match its checksum")
  expect story.contains("with 286,720 bytes saved") and story.contains("from byte 286,720")
}
