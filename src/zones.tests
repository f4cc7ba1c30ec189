import /tests/helpers { landmark }
import ./geometry { Dimensions, point }
import ./options { Landmark, Options }

// The route goes 100 east and comes back.
fn line_with(landmarks: [Landmark]) -> Line {
  path = [point(0.0, 0.0), point(50.0, 0.0), point(100.0, 0.0), point(0.0, 0.0)]
  Line.new(path, Options { scale: 1.0, page: Dimensions { width: 30.0, height: 20.0 }, landmarks })
}

fn ends_of(zones: Zones) -> List<(F64, F64)> {
  zones.stretches.map(zone => (zone.start.round_to(6), zone.end.round_to(6)))
}

test "a landmark has a zone each time that the route passes it" {
  line = line_with([])
  expect ends_of(Zones.of(line, landmark(50.0, 3.0, 5.0), 1.0)) == [(46.0, 54.0), (146.0, 154.0)]
  expect ends_of(Zones.of(line, landmark(50.0, 3.0, 10.0), 0.5)) == [(46.0, 54.0), (146.0, 154.0)]
  expect ends_of(Zones.of(line, landmark(50.0, 6.0, 5.0), 1.0)) == []
}

test "zones that meet are merged, in whatever order they're given" {
  landmarks = [landmark(98.0, 0.0, 5.0), landmark(90.0, 0.0, 1.0), landmark(90.0, 0.0, 4.0)]
  expect ends_of(Zones.new(line_with(landmarks))) == [(86.0, 114.0)]
}

test "zones cover just what was added to them, and never touch" (pairs: List<(u8, u8)>) {
  added = pairs.map(((at, size)) => Stretch { start: F64(at), end: F64(at) + F64(size % 20 + 1) })
  var zones = Zones.empty()
  for stretch in added { zones.add(stretch) }
  for step in 0..280 {
    place = F64(step) + 0.5
    expect zones.is_clear(place) != added.any(stretch => stretch.start < place < stretch.end)
  }

  for index, zone in zones.stretches {
    expect index == 0 or zones.stretches[index - 1].end < zone.start
  }
}

test "a place in a zone moves to the nearer end that's allowed" {
  zones = Zones { stretches: [Stretch { start: 10.0, end: 20.0 }] }
  expect [5.0, 10.0, 19.0, 20.0].map(at => zones.clear_before(at)) == [5.0, 10.0, 10.0, 20.0]
  expect zones.nearest_clear(5.0, 0.0, 30.0) == 5.0
  expect zones.nearest_clear(12.0, 0.0, 30.0) == 10.0
  expect zones.nearest_clear(18.0, 0.0, 30.0) == 20.0
  expect zones.nearest_clear(12.0, 11.0, 30.0) == 20.0
  expect zones.nearest_clear(18.0, 0.0, 8.0) == 8.0
}
