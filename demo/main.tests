import system { FakeLog, FakeStdout }

test "the corrected count is saved, with the erased note and the untouched shift" {
  var stdout = FakeStdout.new()
  code = with Console = edit stdout, Log = FakeLog.new() { main() }
  expect code == 0
  printed = stdout.out.utf8_lossy()
  expect printed.contains("| good must be from 0 to 500 ")
  expect printed.contains("Saved good=480 shift=Night note=\n")
}
