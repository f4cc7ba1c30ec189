import ./geometry { Dimensions, point }

fn job_at(x: F64, scale: F64) -> Job {
  page = Dimensions { width: 300.0, height: 200.0 }
  Job.new([point(x, 0.0), point(x, 1.0)], Options { scale, page })
}

test "a 1:20 survey in meters can be anywhere on Earth" {
  expect job_at(2e7, 0.02).tolerance() < 1e-6
}

test "numbers that floats can't resolve are refused" {
  expect job_at(1e18, 1.0) fails :beyond_precision
  expect job_at(0.0, 1e-300) fails :beyond_precision
  expect job_at(0.0, 1e308) fails :beyond_precision
  expect job_at(F64.max_value(), 1.0) fails :beyond_precision
}
