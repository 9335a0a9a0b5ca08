import system { FakeLog, FakeStdout }

test "the heart has a guide above it, and is read back in full" {
  var stdout = FakeStdout.new()
  code = with Console = edit stdout, Log = FakeLog.new() { main() }
  printed = stdout.out.utf8_lossy()
  expect code == 0
  expect printed.lines()[2] == (" ".repeat(28) + "O".pad_end(14) + "O").pad_end(72)
  expect printed.lines()[3].starts_with("ugtmfclkeaqzixugtm")
  expect printed.contains("904 of 904 linked points read back, with 0 phantoms")
  expect printed.contains("...........+++ ############+++ ############++++ ..........")
}
