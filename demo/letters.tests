import system { FakeLog, FakeStdout }

test "the heart is read back in full" {
  var stdout = FakeStdout.new()
  code = with Console = edit stdout, Log = FakeLog.new() { main() }
  printed = stdout.out.utf8_lossy()
  expect code == 0
  expect printed.contains("904 of 904 linked points read back, with 0 phantoms")
  expect printed.contains("...........+++ ############+++ ############++++ ..........")
}
