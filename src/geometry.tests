test "quarter turns are exact, however they're written" {
  expect direction_of(each(0.0, 360.0, -720.0)) == point(1.0, 0.0)
  expect direction_of(each(90.0, -270.0)) == point(0.0, 1.0)
  expect direction_of(each(180.0, -180.0)) == point(-1.0, 0.0)
  expect direction_of(each(270.0, -90.0)) == point(0.0, -1.0)
}

test "a turn that isn't a quarter goes counterclockwise" {
  expect distance_between(direction_of(30.0), point(0.75.sqrt(), 0.5)) < 1e-15
}

test "a box grows to include each point" {
  box = Bounds.at(point(1.0, 1.0)).including(point(5.0, -1.0)).including(point(2.0, 0.0))
  expect box == Bounds { low: point(1.0, -1.0), high: point(5.0, 1.0) }
  expect box.center() == point(3.0, 0.0)
  expect box.fits(point(4.0, 2.0))
  expect not box.fits(point(3.9, 2.0)) and not box.fits(point(4.0, 1.9))
}

test "boxes meet if they touch" {
  box = Bounds.at(point(0.0, 0.0)).padded(1.0)
  side = direction_of(each(0.0, 90.0, 180.0, 270.0))
  expect box.meets(Bounds.at(side)) and not box.meets(Bounds.at(side * 1.1))
}

test "a turned box meets just the boxes that reach it" (x: i8, y: i8, width: u8, height: u8) {
  // This holds the places whose x and y add up to at most 100.5, ignoring their signs.
  tips = [point(100.5, 0.0), point(0.0, 100.5), point(-100.5, 0.0), point(0.0, -100.5)]
  diamond = TurnedBox.around(tips, direction_of(each(45.0, 135.0, -45.0)), 0.0)
  low = point(F64(x), F64(y))
  box = Bounds { low, high: low + point(F64(width), F64(height)) }
  nearest = Point.zero().max(box.low).min(box.high).abs()
  expect diamond.meets(box) == (nearest.x + nearest.y <= 100.5)
}
