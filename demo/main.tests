import system { FakeLog, FakeStdout }

test "the guide has a legend on every page, and marks both sides of every join" {
  var stdout = FakeStdout.new()
  code = with Console = edit stdout, Log = FakeLog.new() { main() }
  picture = stdout.out.utf8_lossy()
  count = picture.count("<svg x=") - 1
  expect code == 0 and count > 1
  expect picture.count(">Page ") == count
  expect picture.count(">from ") == count - 1 and picture.count(">to ") == count - 1
}
