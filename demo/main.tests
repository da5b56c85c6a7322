import system { FakeLog, FakeStdout }

test "the demo finds both formats, and the values that fit neither" {
  var stdout = FakeStdout.new()
  code = with Console = edit stdout, Log = FakeLog.new() { main() }
  expect code == 0
  expect stdout.out.utf8_lossy().lines() == [
    "12 like AA-9999",
    "6 like 'INV'/'2026'/9\{1,3}",
    "1 outlier: kd4821",
    "1 outlier: n/a",
    "new and unfamiliar: INV/2027/1",
    "new and unfamiliar: RS-118O",
  ]
}
