const line: List<Point> = [point(0.0, 0.0), point(1.0, 0.0)]
const usual = Options { scale: 2.0, page: Dimensions { width: 30.0, height: 20.0 }, margin: 5.0 }

expect room_of(usual) == point(40.0, 20.0)
expect check_input(line, usual) succeeds

test "a path needs points, and finite ones" {
  expect check_input([], usual) fails :empty_path
  bad = each(F64.nan(), F64.infinity())
  expect check_input(line + [point(0.0, bad)], usual) fails :bad_point(2)
}

test "each option is refused if it's negative or isn't finite" {
  bad = each(-1.0, F64.nan(), F64.infinity())
  page = each(Dimensions { width: bad, height: 20.0 }, Dimensions { width: 30.0, height: bad })
  expect check_input(line, Options { ..usual, scale: bad }) fails :bad_scale
  expect check_input(line, Options { ..usual, page }) fails :bad_page
  expect check_input(line, Options { ..usual, margin: bad }) fails :bad_margin
  expect check_input(line, Options { ..usual, overlap: bad }) fails :bad_overlap
}

test "options that leave nothing to print on are refused" {
  expect check_input(line, Options { ..usual, scale: 0.0 }) fails :bad_scale
  expect check_input(line, Options { ..usual, margin: 10.0 }) fails :bad_margin
  expect check_input(line, Options { ..usual, rotations: [] }) fails :bad_rotations
  expect check_input(line, Options { ..usual, rotations: [0.0, F64.nan()] }) fails :bad_rotations
}

test "a bad landmark is named" {
  good = Landmark { at: point(0.0, 0.0), clearance: 0.0 }
  bad = each(
    Landmark { ..good, at: point(F64.nan(), 0.0) },
    Landmark { ..good, clearance: -1.0 },
    Landmark { ..good, clearance: F64.infinity() },
  )

  expect check_input(line, Options { ..usual, landmarks: [good, bad] }) fails :bad_landmark(1)
}

test "a bad side trail is named" {
  points: List<Point> = each([], line + [point(F64.nan(), 0.0)], [point(0.0, F64.infinity())])
  side_trails: List<SideTrail> = [SideTrail { points: line }, SideTrail { points }]
  expect check_input(line, Options { ..usual, side_trails }) fails :bad_side_trail(1)
}

test "a legend has to fit on the page" {
  expect check_input(line, Options { ..usual, legend: usual.page }) succeeds
  bad = each(0.0, 31.0, F64.nan())
  legend = each(Dimensions { width: bad, height: 5.0 }, Dimensions { width: 5.0, height: bad })
  expect check_input(line, Options { ..usual, legend }) fails :bad_legend
}

test "a problem's message says which input is at fault" {
  expect "{Problem.bad_point(3)}" == "point 3 of the path isn't finite"
  expect "{Problem.too_many_pages(20)}" == "the path needs more pages than max_pages, which is 20"
  problem = each(
    Problem.bad_side_trail(4),
    Problem.side_trail_without_length(4),
    Problem.side_trail_overlap_too_long(4, 0.0),
  )

  expect "{problem}".contains("side trail 4 ")
}
