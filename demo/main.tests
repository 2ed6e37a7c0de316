import system { FakeLog, FakeStdout }

test "the picture has four sheets of 41 labels" {
  var stdout = FakeStdout.new()
  with Console = edit stdout, Log = FakeLog.new() { main() }
  expect stdout.out.utf8_lossy().count("<rect") == 4 * (1 + 41)
}
