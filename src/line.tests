import ./geometry { Dimensions, point }

fn line_at(x: F64, scale: F64) -> Line {
  page = Dimensions { width: 300.0, height: 200.0 }
  Line.new([point(x, 0.0), point(x, 1.0)], Options { scale, page })
}

test "a 1:20 survey in meters can be anywhere on Earth" {
  expect line_at(2e7, 0.02).rounding.tolerance() < 1e-6
}

test "numbers that floats can't resolve are refused" {
  expect line_at(1e18, 1.0) fails :beyond_precision
  expect line_at(0.0, 1e-300) fails :beyond_precision
  expect line_at(0.0, 1e308) fails :beyond_precision
  expect line_at(F64.max_value(), 1.0) fails :beyond_precision
}

test "the limits on precision are 30 million pages out, and sizes from 1e-150 to 1e150" {
  // The page is 300 by 200.
  expect line_at(200.0 * 3.1e7, 1.0) succeeds
  expect line_at(200.0 * 3.2e7, 1.0) fails :beyond_precision
  expect line_at(0.0, 3e147) succeeds
  expect line_at(0.0, 4e147) fails :beyond_precision

  dot = [point(0.0, 0.0)]
  page = Dimensions { width: 300.0, height: 200.0 }
  expect Line.new(dot, Options { scale: 4e-153, page }) succeeds
  expect Line.new(dot, Options { scale: 3e-153, page }) fails :beyond_precision
}
