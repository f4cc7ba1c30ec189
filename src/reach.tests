import random
import ./geometry { direction_of }
import ./route { Stretch }

fn reach_at(rotations: [F64], route: Route, start: F64) -> F64 {
  Gauge.new(point(40.0, 30.0), 0.0).reach(rotations.map(direction_of), route, start)
}

test "a straight line gets a side, or the diagonal if the page can turn to it" {
  north = Route.new([point(0.0, 0.0), point(0.0, 128.0)])
  expect reach_at([0.0], north, 8.0) == 38.0
  expect reach_at([0.0, 90.0], north, 8.0) == 48.0
  expect reach_at([0.0, 90.0, 40.0.atan2(30.0).to_degrees()], north, 8.0).is_near(58.0, 1e-9)
  expect reach_at([0.0], north, 100.0) == 128.0
}

test "a line that doubles back can use the room behind its start" {
  route = Route.new([point(0.0, 0.0), point(10.0, 0.0), point(-118.0, 0.0)])
  expect reach_at([0.0], route, 0.0) == 50.0
}

fn fits_plainly(points: [Point], degrees: F64) -> Bool {
  (cos, sin) = (degrees.to_radians().cos(), degrees.to_radians().sin())
  points.all(a => points.all(b => {
    (a.x - b.x) * cos + (a.y - b.y) * sin <= 40.0 and (a.y - b.y) * cos - (a.x - b.x) * sin <= 30.0
  }))
}

test "a page's reach fits, and nothing longer fits at any rotation" (seed: u64, turns: [i8; 5]) {
  var rng = random.new(seed), path: List<Point> = [point(0.0, 0.0)]
  for index in 0..200 {
    path.push(path[index] + point(rng.float() - 0.3, rng.float() - 0.4) * 6.0)
  }

  route = Route.new(path)
  rotations = turns.map(turn => F64(turn))
  start = rng.float() * 50.0
  end = reach_at(rotations, route, start)
  shorter = route.points_of(Stretch { start, end: end - 1e-6 })
  longer = route.points_of(Stretch { start, end: end + 1e-6 })
  expect rotations.any(degrees => fits_plainly(shorter, degrees))
  expect not rotations.any(degrees => fits_plainly(longer, degrees))
}
