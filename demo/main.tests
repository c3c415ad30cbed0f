import system { FakeLog, FakeStdout }

test "tight rings give the same events, and mark those that they spoil" {
  var stdout = FakeStdout.new()
  code = with Console = edit stdout, Log = FakeLog.new() { main() }
  expect code == 0
  (roomy, rest) = stdout.out.utf8_lossy().cut_text("With rings of 26 hits")
  tight = rest else panic("there are two runs")
  expect roomy.count("  event ") == 8 and tight.count("  event ") == 8
  expect not roomy.contains("INCOMPLETE") and roomy.contains(" 0 lost")
  expect tight.contains("INCOMPLETE") and tight.contains(", complete")
}
