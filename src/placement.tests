import ./geometry { Dimensions }
import ./options { Landmark }

// A legend is checked against every landmark in the end, so missing one here would only cost time.
test "the landmarks that could share a page are tried first" {
  spots = [point(599.0, 0.0), point(-480.0, 359.0), point(0.0, 601.0)]
  options = Options {
    scale: 10.0,
    page: Dimensions { width: 48.0, height: 36.0 },
    landmarks: spots.map(at => Landmark { at, clearance: 0.0 }),
  }

  start = point(0.0, 0.0)
  expect spots_near(Line.new([start], options), start) == [spots[0], spots[1], start]
}
