import system { FakeLog, FakeStdout }

test "the demo shows its moves and a refusal, and ends with a full shelf" {
  var stdout = FakeStdout.new()
  code = with Console = edit stdout, Log = FakeLog.new() { main() }
  printed = stdout.out.utf8_lossy()
  expect code == 0
  expect printed.contains("Tea moves from 1 to 0\n  Jam moves from 7 to 8\n")
  expect printed.contains("refused: no push can clear those slots\n")
  expect printed.lines().last()
    == "[Tea   ][Biscuits  ][Coffee    ][Jam   ]####[Rice  ][Honey ][Spaghetti         ]"
}
