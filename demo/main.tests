import system { FakeLog, FakeStdout }

test "the invoice runs over three pages, the lining moves to its discount, and Fittings moves whole" {
  var stdout = FakeStdout.new()
  code = with Console = edit stdout, Log = FakeLog.new() { main() }
  expect code == 0

  lines = stdout.out.utf8_lossy().lines().map(line => line.words().list().join(" "))
  expect lines.size == 45
  expect lines[11..21] == [
    "| Carried forward 890.70 |",
    "| Continued overleaf |",
    "| |",
    "+{"-".repeat(46)}+",
    "+{"-".repeat(46)}+",
    "| Invoice 1042, page 2 of 3 |",
    "| Brought forward 890.70 |",
    "| Timber (continued) |",
    "| Cedar lining 150.00 |",
    "| Discount on the lining -20.00 |",
  ]
  expect lines[33] == "| Fittings |" and lines[43] == "| Total for Invoice 1042 2,573.15 |"
}
