import system { FakeLog, FakeStdout }

test "only the call of a handler needs a dispatcher" {
  var stdout = FakeStdout.new()
  code = with Console = edit stdout, Log = FakeLog.new() { main() }
  expect code == 0
  lines = stdout.out.utf8_lossy().lines().map(line => "{line}")
  expect lines.filter(line => line.starts_with("dispatcher")) == ["dispatcher D0 = #3 | #4"]
  expect lines.has("fn #3[f.3](x.4) = #1(f.3, #1(f.3, x.4))")
  expect lines.last() == "#4 came from line 4"
}
