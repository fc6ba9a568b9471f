import system { FakeLog, FakeStdout }

test "the nightly fault is first in both runs, and only the second warns of its rate" {
  var stdout = FakeStdout.new()
  code = with Console = edit stdout, Log = FakeLog.new() { main() }
  expect code == 0
  output = stdout.out.utf8_lossy()
  lines = output.lines()
  expect lines[2] == "        30        30                0  backup: disk is nearly full"
  expect lines[5] == "         2         2               13  database: connection refused"
  expect lines[6] == "The last 30 days, with room for 2,000 samples:"
  expect lines[8] == "        29        30                0  backup: disk is nearly full"
  expect lines[13] == "    30 days is 96%"
}
