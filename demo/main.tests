import system { FakeLog, FakeStdout }

fn printed_picture() -> Text {
  var stdout = FakeStdout.new()
  code = with Console = edit stdout, Log = FakeLog.new() { main() }
  expect code == 0
  stdout.out.utf8_lossy()
}

test "the guide has a legend on every page, and marks both sides of every join" {
  picture = printed_picture()
  count = picture.count("<svg x=") - 1
  expect count > 2
  expect picture.count(">Page ") == count

  // The main route and the alternative each have one join fewer than they have pages.
  expect picture.count(">from ") == count - 2 and picture.count(">to ") == count - 2
}

test "page 2 carries the spur, and the alternative has pages 7 to 9" {
  // The key map comes before page 1.
  picture = printed_picture()
  sheets = picture.split_text("<svg x=").list()[1..]
  expect sheets.size == 10
  expect sheets.all(sheet => sheet.count("darkorange") == 2)
  expect sheets.map(sheet => sheet.count("purple")) == [0, 0, 2, 0, 0, 1, 1, 1, 0, 1]
  expect sheets[2].contains(">leaves: 2<") and sheets[2].contains(">leaves: 7<")
  expect sheets[5].contains(">rejoins: 9<") and sheets[6].contains(">rejoins: 9<")
  expect sheets[7].contains(">leaves: 2<") and sheets[9].contains(">rejoins: 6<")
}

// Returns the number in the first attribute that has this name.
fn attribute(tags: Str, name: Str) -> F64 {
  rest = tags.cut_text(" {name}=").1 else panic("there's no {name}")
  rest[1..].split_in(ascii_set("'\"")).first()?.to_float() else panic("{name} isn't a number")
}

// These are the widths of DejaVu Sans, one of the widest common fonts, at size 6 and rounded up.
fn width_of(label: Str) -> F64 {
  label.char_list().sum(letter => match letter {
    'm' => 5.9
    ' ' | ',' | ':' | '-' | 'f' | 'i' | 'j' | 'l' | 'r' | 't' => 2.5
    else => 3.9
  })
}

test "every label is inside its sheet" {
  picture = printed_picture()
  var count = 0
  for sheet in picture.split_text("<svg x=").list()[1..] {
    for tags in sheet.split_text("<text").list()[1..] {
      label = tags.cut('>').1?.cut('<').0 else panic("a label has no text")
      (x, baseline) = (attribute(tags, "x"), attribute(tags, "y") + attribute(tags, "dy"))
      half = width_of(label) / 2.0
      expect half <= x <= attribute(sheet, "width") - half
      expect 4.6 <= baseline <= attribute(sheet, "height") - 1.5
      count += 1
    }
  }

  expect count == 38
}

test "a label only moves if it would run off an edge" {
  (wanted, placed) = each(
    (Point { x: 90.0, y: 50.0 }, Point { x: 90.0, y: 70.0 }),
    (Point { x: -5.0, y: -5.0 }, Point { x: 7.2, y: 116.4 }),
    (Point { x: 179.0, y: 119.0 }, Point { x: 172.8, y: 3.6 }),
  )

  tags = draw_label(wanted, paper, "to 9").text()
  expect attribute(tags, "x").is_near(placed.x, 1e-9)
    and attribute(tags, "y").is_near(placed.y, 1e-9)
}
