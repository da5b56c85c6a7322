import system { FakeLog, FakeStdout }

test "the report is the one that README.md shows" {
  var stdout = FakeStdout.new()
  with Console = edit stdout, Log = FakeLog.new() { main() }
  expect stdout.out.utf8_lossy().lines() == [
    `1 padded`,
    `  rows [9] padded: found a space (U+0020) at place 8, where AA-9999 allows the end of the value; try "ZP-2048"`,
    `1 case`,
    `  rows [8] case: found "a" at place 1, where AA-9999 allows a capital A-Z; try "AB-1234"`,
    `1 length`,
    `  rows [7] length: found the end of the value at place 7, where AA-9999 allows a digit`,
    `2 typo`,
    `  rows [10] typo: found "l" at place 6, where AA-9999 allows a digit`,
    `  rows [11] typo: found U+0410 at place 1, where AA-9999 allows a capital A-Z`,
    `1 unlike`,
    `  rows [12] unlike: it isn't close to any mask`,
  ]
}
