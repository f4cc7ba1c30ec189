import ./options { Landmark }

const square = Bounds { low: point(0.0, 0.0), high: point(10.0, 10.0) }

test "a segment crosses a box even if both of its ends are outside" {
  expect crosses(square, point(-5.0, 5.0), point(15.0, 5.0))
  expect crosses(square, point(-1.0, 8.0), point(2.0, 11.0))
  expect crosses(square, point(4.0, 4.0), point(4.0, 4.0))
}

test "a segment misses a box if it stops short, or passes a corner" {
  expect not crosses(square, point(-5.0, 5.0), point(-1.0, 5.0))
  expect not crosses(square, point(-2.0, 9.0), point(1.0, 12.0))
}

const paper = Dimensions { width: 48.0, height: 36.0 }
const small = Dimensions { width: 12.0, height: 9.0 }

// This runs from (-240, -180) to (240, 180), so its diagonal is 600.
const centered = Frame { center: point(0.0, 0.0), rotation: 0.0, size: paper, scale: 10.0 }

// The route is the one point `start`.
fn network_of(start: Point, spots: [Point]) -> Network {
  landmarks = spots.map(at => Landmark { at, clearance: 0.0 })
  Network.new([start], Options { scale: 10.0, page: paper, landmarks })
}

fn corner_for(start: Point, spots: [Point]) -> Corner? {
  network = network_of(start, spots)
  CornerSearch.new(network, network.main, start).clear_legend(centered, small)?.corner
}

test "the landmarks that could share a page are tried first" {
  spots = [point(599.0, 0.0), point(-480.0, 359.0), point(0.0, 601.0)]
  start = point(0.0, 0.0)
  network = network_of(start, spots)
  expect CornerSearch.new(network, network.main, start).nearby == [spots[0], spots[1]]
}

test "a legend keeps off a route that's only one point" {
  expect corner_for(point(0.0, 0.0), []) == :bottom_right
  expect corner_for(point(200.0, -150.0), []) == :bottom_left
}

test "a landmark that only rounding puts off the page is in the way, unless it's a diagonal off" {
  just_off = point(240.0 + 1e-12, -180.0)
  expect corner_for(point(0.0, 0.0), [just_off]) == :bottom_left
  expect corner_for(point(-240.0, 180.0), [just_off]) == :bottom_right
  expect corner_for(point(-240.0, 180.0), [point(240.0, -180.0)]) == :bottom_left
}

// These steps put places on the edges of the page and of the legends.
type Step = Int where -4 <= it <= 4

fn place_of(steps: (Step, Step)) -> Point { point(F64(steps.0) * 60.0, F64(steps.1) * 45.0) }

test "trying the nearby landmarks first changes no legend" (
  first: (Step, Step),
  places: List<(Step, Step)>,
) {
  (start, nudge) = (place_of(first), each(1.0, 1.0 + 1e-14, 1.0 - 1e-14))
  network = network_of(start, places.map(steps => place_of(steps) * nudge))
  search = CornerSearch.new(network, network.main, start)
  expect CornerSearch { ..search, nearby: [] }.clear_legend(centered, small)
    == search.clear_legend(centered, small)
}
