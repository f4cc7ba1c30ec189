const square = Bounds { low: point(0.0, 0.0), high: point(10.0, 10.0) }

test "a segment crosses a box even if both of its ends are outside" {
  expect crosses(square, point(-5.0, 5.0), point(15.0, 5.0))
  expect crosses(square, point(-1.0, 8.0), point(2.0, 11.0))
  expect crosses(square, point(4.0, 4.0), point(4.0, 4.0))
}

test "a segment misses a box if it stops short, or passes a corner" {
  expect not crosses(square, point(-5.0, 5.0), point(-1.0, 5.0))
  expect not crosses(square, point(-2.0, 9.0), point(1.0, 12.0))
}
