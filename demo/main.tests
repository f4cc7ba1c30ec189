import system { FakeLog, FakeStdout }

fn printed_picture() -> Text {
  var stdout = FakeStdout.new()
  code = with Console = edit stdout, Log = FakeLog.new() { main() }
  expect code == 0
  stdout.out.utf8_lossy()
}

test "the guide has a legend on every page, and marks both sides of every join" {
  picture = printed_picture()
  count = picture.count("<svg x=") - 1
  expect count > 2
  expect picture.count(">Page ") == count

  // The main route and the alternative each have one join fewer than they have pages.
  expect picture.count(">from ") == count - 2 and picture.count(">to ") == count - 2
}

test "page 2 carries the spur, and the alternative has pages 7 to 9" {
  // The key map comes before page 1.
  picture = printed_picture()
  sheets = picture.split_text("<svg x=").list()[1..]
  expect sheets.size == 10
  expect sheets.all(sheet => sheet.count("darkorange") == 2)
  expect sheets.map(sheet => sheet.count("purple")) == [0, 0, 2, 0, 0, 1, 1, 1, 0, 1]
  expect sheets[2].contains(">leaves: 2<") and sheets[2].contains(">leaves: 7<")
  expect sheets[5].contains(">rejoins: 9<") and sheets[6].contains(">rejoins: 9<")
  expect sheets[7].contains(">leaves: 2<") and sheets[9].contains(">rejoins: 6<")
}
