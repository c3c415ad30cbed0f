import system { FakeLog, FakeStdout }

// Returns what each of the four runs printed.
fn runs() -> List<Text> {
  var stdout = FakeStdout.new()
  code = with Console = edit stdout, Log = FakeLog.new() { main() }
  expect code == 0
  stdout.out.utf8_lossy().split_text("\nWith ").map(run => Text(run))
}

test "tight rings give the same events, and mark those that they spoil" {
  [roomy, tight, _, _] = runs() else panic("there are four runs")
  expect roomy.count("  event ") == 8 and tight.count("  event ") == 8
  expect not roomy.contains("INCOMPLETE") and roomy.contains(" 0 lost")
  expect tight.contains("INCOMPLETE") and tight.contains(", complete")
}

test "a glow makes false events and loses hits, unless there's a veto" {
  [_, _, unvetoed, vetoed] = runs() else panic("there are four runs")
  expect unvetoed.count("  event ") == 15 and not unvetoed.contains(" 0 lost")
  expect not unvetoed.contains("vetoed")
  expect vetoed.count("  event ") == 8 and vetoed.contains(" 0 lost")
  expect vetoed.count(" was vetoed from ") == 6 and vetoed.count("6 vetoed)") == 2
}
