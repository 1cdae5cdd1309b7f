import system { FakeLog, FakeStdout }

test "the sentence survives its repeats, and a lost letter is noticed" {
  var stdout = FakeStdout.new()
  code = with Console = edit stdout, Log = FakeLog.new() { main() }
  expect code == 0

  printed = stdout.out.utf8_lossy()
  expect printed.contains("Removed 40 repeats, and found: Codes that survive stutters\n")
  expect printed.ends_with("block 1 was rejected: it reduces to 32 letters, which is too few\n")
}
