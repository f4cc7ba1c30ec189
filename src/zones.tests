import ./geometry { Dimensions, point }
import ./options { Landmark, Options }

// The route goes 100 east and comes back.
fn zones_of(landmarks: [Landmark], fraction: F64) -> List<(F64, F64)> {
  path = [point(0.0, 0.0), point(50.0, 0.0), point(100.0, 0.0), point(0.0, 0.0)]
  page = Dimensions { width: 30.0, height: 20.0 }
  zones = Zones.new(Job.new(path, Options { scale: 1.0, page, landmarks }), fraction)
  zones.stretches.map(zone => (zone.start.round_to(6), zone.end.round_to(6)))
}

fn landmark(x: F64, y: F64, clearance: F64) -> Landmark { Landmark { at: point(x, y), clearance } }

test "a landmark has a zone each time that the route passes it" {
  expect zones_of([landmark(50.0, 3.0, 5.0)], 1.0) == [(46.0, 54.0), (146.0, 154.0)]
  expect zones_of([landmark(50.0, 3.0, 10.0)], 0.5) == [(46.0, 54.0), (146.0, 154.0)]
  expect zones_of([landmark(50.0, 6.0, 5.0)], 1.0) == []
}

test "zones that meet are merged, in whatever order they're given" {
  landmarks = [landmark(98.0, 0.0, 5.0), landmark(90.0, 0.0, 1.0), landmark(90.0, 0.0, 4.0)]
  expect zones_of(landmarks, 1.0) == [(86.0, 114.0)]
}

test "a place in a zone moves to the nearer end that's allowed" {
  zones = Zones { stretches: [Stretch { start: 10.0, end: 20.0 }] }
  expect [5.0, 10.0, 19.0, 20.0].map(at => zones.clear_before(at)) == [5.0, 10.0, 10.0, 20.0]
  expect zones.nearest_clear(5.0, 0.0, 30.0) == 5.0
  expect zones.nearest_clear(12.0, 0.0, 30.0) == 10.0
  expect zones.nearest_clear(18.0, 0.0, 30.0) == 20.0
  expect zones.nearest_clear(12.0, 11.0, 30.0) == 20.0
  expect zones.nearest_clear(18.0, 0.0, 8.0) == 8.0
}
