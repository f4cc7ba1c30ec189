import ./geometry { Dimensions, direction_of, point }
import ./options { Options }

fn line_for(path: [Point]) -> Line {
  Line.new(path, Options { scale: 1.0, page: Dimensions { width: 30.0, height: 20.0 } })
}

test "a junction can be along a segment, at a bend or at either end" {
  line = line_for([point(0.0, 0.0), point(90.0, 0.0), point(90.0, 50.0)])
  (spot, distance, at) = each(
    (point(10.0, 30.0), 10.0, point(10.0, 0.0)),
    (point(80.0, 30.0), 120.0, point(90.0, 30.0)),
    (point(95.0, -5.0), 90.0, point(90.0, 0.0)),
    (point(-5.0, 5.0), 0.0, point(0.0, 0.0)),
    (point(85.0, 70.0), 140.0, point(90.0, 50.0)),
  )

  expect junction_for(line, spot) == Junction { distance, at }
}

test "a route with no length has its junctions at its one point" {
  at = point(7.0, 8.0)
  expect junction_for(line_for([at, at]), point(0.0, 0.0)) == Junction { distance: 0.0, at }
}

test "rounding doesn't move a junction to the way back" {
  axis = direction_of(F64(each(0..90)))
  path = [point(0.0, 0.0), point(90.0, 0.0), point(3.0, 0.0)].map(spot => spot.rotate(axis))
  hut = point(10.0, each(0.0, 5.0, 1e6)).rotate(axis)
  expect junction_for(line_for(path), hut).distance.is_near(10.0, 1e-6)
}

test "a junction is on the way back if that's nearer by more than rounding" {
  line = line_for([point(0.0, 0.0), point(90.0, 0.0), point(0.0, 1e-9)])
  expect junction_for(line, point(10.0, 5.0)).distance.is_near(170.0, 1e-6)
}

test "an extra point on a straight route doesn't move a junction" {
  line = line_for([point(0.0, 4e6), point(999.98, 4e6), point(999.99, 4e6), point(9000.0, 4e6)])
  expect junction_for(line, point(1000.0, 4e6 + 3000.0)).distance.is_near(1000.0, 1e-9)
}

// Small whole numbers make ties.
type Small = Int where -4 <= it <= 4

test "a junction is where a plain scan puts it" (rest: List<(Small, Small)>, x: Small, y: Small) {
  path = [point(0.0, 0.0)] + rest.map(pair => point(F64(pair.0), F64(pair.1)))
  spot = point(F64(x), F64(y))
  var least = spot.length(), expected = 0.0, passed = 0.0
  for index in 1..path.size {
    step = path[index] - path[index - 1]
    if step == Point.zero() { continue }
    fraction = (step.dot(spot - path[index - 1]) / step.length_squared()).clamp(0.0, 1.0)
    gap = (path[index - 1] + step * fraction - spot).length()
    if gap < least - 1e-9 {
      least = gap
      expected = passed + step.length() * fraction
    }

    passed += step.length()
  }

  expect junction_for(line_for(path), spot).distance.is_near(expected, 1e-9)
}
