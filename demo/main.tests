import system { FakeLog, FakeStdout }

test "the fourth coffee is paid for, and gets its discount" {
  var stdout = FakeStdout.new()
  code = with Console = edit stdout, Log = FakeLog.new() { main() }
  expect code == 0
  expect stdout.out.contains("%        1.15\n=       10.35\n")
  expect stdout.out.ends_with("%        1.40\n=       12.60\n\nTo pay: 12.60\n")
}
