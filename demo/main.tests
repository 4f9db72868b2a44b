import system { FakeLog, FakeStdout }

test "the demo finds three failures, and each replays" {
  var stdout = FakeStdout.new()
  code = with Console = edit stdout, Log = FakeLog.new() { main() }
  expect code == 0
  lines = stdout.out.utf8_lossy().lines().map(line => "{line}")
  expect lines.has("net (0.00 to 999999.99 scale 2): safe")
  expect lines.filter(line => line.starts_with("Replayed"))
    == ["Replayed gross: overflow", "Replayed gross: rounding", "Replayed each: division_by_zero"]
}
