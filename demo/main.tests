import system { FakeLog, FakeStdout }

test "the demo finds both of the checkout's leaks, and passes over the last four digits" {
  var stdout = FakeStdout.new()
  code = with Console = edit stdout, Log = FakeLog.new() { main() }
  expect code == 0
  expect stdout.out.utf8_lossy().lines() == [
    "password reached log, line 2, bytes 58..80, as base64: all 16 characters (2kQWyEOJ@mnfFKRC)",
    "  write 1, bytes 24..30",
    "  write 2, bytes 0..16",
    "card reached reply, line 1, bytes 24..29, as plain text: 5 of 16 characters (***********97871)",
    "  write 0, bytes 24..29",
  ]
}
