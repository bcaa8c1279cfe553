import system { FakeLog, FakeStdout }

test "the demo finds, blanks and restores" {
  var stdout = FakeStdout.new()
  code = with Console = edit stdout, Log = FakeLog.new() { main() }
  printed = stdout.out.utf8_lossy()
  expect code == 0
  expect printed.starts_with(`phone = "999-999-9999" in 75 records`)
  expect printed.contains("Blanked 148 cells")
  expect printed.ends_with("gives the original: true\n")
}
