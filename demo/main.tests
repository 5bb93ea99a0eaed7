import system { FakeLog, FakeStdout }

test "the demo finds the dangling else, and clears both ways to settle it" {
  var stdout = FakeStdout.new()
  code = with Console = edit stdout, Log = FakeLog.new() { main() }
  printed = stdout.out.utf8_lossy()
  expect code == 0
  expect printed.starts_with("AMBIGUOUS\n")
  expect printed.contains(`trees: "if" "ready" "if" "ready" "go" "else" "go"`)
  expect printed.contains("nearest \"if\":\nCLEAR\nNo input of up to 20 tokens")
  expect printed.ends_with("CLEAR\nNo input of up to 20 tokens has two parse trees.\n")
}
