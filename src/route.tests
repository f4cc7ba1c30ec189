fn bend() -> Route {
  Route.new([point(0.0, 0.0), point(3.0, 4.0), point(3.0, 4.0), point(3.0, 14.0)])
}

test "a repeated point is left out" {
  expect bend().distances == [0.0, 5.0, 15.0]
  expect Route.new([point(1.0, 2.0), point(1.0, 2.0)]).length() == 0.0
}

test "a distance names a place" {
  expect bend().point_at(each(-1.0, 0.0)) == point(0.0, 0.0)
  expect bend().point_at(2.5) == point(1.5, 2.0)
  expect bend().point_at(5.0) == point(3.0, 4.0)
  expect bend().point_at(each(15.0, 16.0)) == point(3.0, 14.0)
}

test "a stretch includes the bends inside it" {
  expect bend().points_of(Stretch { start: 2.5, end: 10.0 })
    == [point(1.5, 2.0), point(3.0, 4.0), point(3.0, 9.0)]
}

test "a reversed route has the same places" {
  distance = each(0.0, 2.5, 5.0, 10.0, 15.0)
  expect bend().reversed().point_at(15.0 - distance) == bend().point_at(distance)
}

test "a step that's too short to measure from the far end is left out there" {
  route = Route.new([point(0.0, 0.0), point(1e-20, 0.0), point(1.0, 0.0)])
  expect route.reversed().distances == [0.0, 1.0]
}

test "the heading is that of the segment ahead, or of the last one" {
  expect bend().heading_at(each(0.0, 4.9)) == point(0.6, 0.8)
  expect bend().heading_at(each(5.0, 15.0)) == point(0.0, 1.0)
}
