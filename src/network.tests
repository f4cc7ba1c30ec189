import ./geometry { Dimensions, direction_of, point }

const east: List<Point> = [point(0.0, 0.0), point(90.0, 0.0)]

fn network_of(side_trails: [SideTrail], path: [Point] = east) -> Network {
  page = Dimensions { width: 30.0, height: 20.0 }
  Network.new(path, Options { scale: 1.0, page, side_trails })
}

test "a gap is bridged where a side trail leaves, and where it rejoins if it does" {
  points: List<Point> = [point(10.0, 5.0), point(20.0, 5.0)]
  branches = network_of([SideTrail { points }, SideTrail { points, rejoins: true }]).branches
  expect branches[0].path == [point(10.0, 0.0)] + points and branches[0].rejoins is none
  expect branches[1].path == [point(10.0, 0.0)] + points + [point(20.0, 0.0)]
  expect branches[1].leaves.distance == 10.0 and branches[1].rejoins?.distance == 20.0
}

test "a gap that's only rounding isn't bridged, but a slightly wider one is" {
  (gap, size) = each((0.0, 3), (1e-14, 3), (1e-9, 5))
  points: List<Point> = [point(10.0, gap), point(15.0, 5.0), point(20.0, gap)]
  expect network_of([SideTrail { points, rejoins: true }]).branches[0].path.size == size
}

test "a side trail with no length once it's bridged is named" {
  hut = SideTrail { points: [point(10.0, 5.0)] }
  points = List.filled(each(1, 3), point(10.0, each(0.0, 1e-14)))
  dot = SideTrail { points, rejoins: each(false, true) }
  expect network_of([hut, dot]) fails :side_trail_without_length(1)
}

test "the limit on precision covers a side trail's coordinates, and its length with the bridges" {
  // The page is 30 by 20.
  far: List<Point> = [point(0.0, 20.0 * 3.1e7)]
  expect network_of([SideTrail { points: far }]) succeeds
  expect network_of([SideTrail { points: far, rejoins: true }]) fails :beyond_precision

  size = each(20.0 * 3.2e7, 1e200, F64.max_value(), -F64.max_value())
  path: List<Point> = [point(0.0, 0.0), point(90.0, each(0.0, 90.0, -90.0))]
  expect network_of([SideTrail { points: [point(size, size)] }], path) fails :beyond_precision
}

test "side trails are in order of leaving, and rounding doesn't break a tie" {
  axis = direction_of(F64(each(0..90)))
  huts = [point(50.0, 7.0), point(10.0, 1.0), point(50.0, -3.0), point(50.0, 11.0)]
  trails = huts.map(hut => SideTrail { points: [hut.rotate(axis)] })
  expect network_of(trails, east.map(spot => spot.rotate(axis))).order == [1, 0, 2, 3]
}
