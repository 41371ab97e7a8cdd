import system { FakeLog, FakeStdout }

test "the demo reaches each kind of answer" {
  var stdout = FakeStdout.new()
  code = with Console = edit stdout, Log = FakeLog.new() { main() }
  expect code == 0

  printed = stdout.out.utf8_lossy()
  expect printed.lines().filter(line => not line.is_empty() and not line.starts_with(" ")) == [
    "Given has receipt:",
    `"refund" is presumed`,
    "Given has receipt, sale item:",
    `"not refund" is presumed`,
    "Given sale item, recalled:",
    `"refund" is presumed`,
    "Given has receipt, dented:",
    `"refund" is disputed`,
    "Given recalled, not faulty:",
    `the facts and strict rules give both "faulty" and "not faulty"`,
  ]
}
