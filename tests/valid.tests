// The audit panics on a bad plan, and nothing proves that the search never makes one. So these try
// valid requests where rounding hurts most, and accept no refusal without its reason.
import random

import routepages { Dimensions, Landmark, Options, Point, SideTrail, plan }

import ./model
import ./samples { Request, Shape, branching_sample, forward_sample, sample }

// Returns the same request with its ground units scaled, and the path moved.
fn moved(request: Request, unit: F64, origin: Point) -> Request {
  Request { path, options } = request
  landmarks = options.landmarks.map(spot => {
    Landmark { at: (spot.at - path[0]) * unit + origin, clearance: spot.clearance * unit }
  })

  side_trails = options.side_trails.map(trail => {
    SideTrail { ..trail, points: trail.points.map(spot => (spot - path[0]) * unit + origin) }
  })

  Request {
    path: path.map(spot => (spot - path[0]) * unit + origin),
    options: Options {
      ..options,
      scale: options.scale * unit,
      overlap: options.overlap * unit,
      landmarks,
      side_trails,
    },
  }
}

test "a path is planned at any size, up to the limit on precision" (shape: Shape, seed: u64) {
  var rng = random.new(seed +% 1)
  unit = 10.0.pow(rng.float() * 280.0 - 140.0)

  // A sample's room is at least 50, so this is up to 30 million times that.
  far = [0.0, 1e5, 1e8, 1.5e9][rng.below(4)]
  origin = Point { x: far, y: far * (2.0 * rng.float() - 1.0) } * unit
  request = each(sample(shape, seed), branching_sample(shape, seed), forward_sample(shape, seed))
  Request { path, options } = moved(request, unit, origin)
  expect plan(path, options) succeeds
}

test "the same pages turn to read forward at any size" (shape: Shape, seed: u64, power: i8) {
  request = forward_sample(shape, seed)

  // A power of two changes no rounding.
  (usual, resized) =
    (moved(request, 1.0, Point.zero()), moved(request, 8.0.powi(Int(power)), Point.zero()))
  expect plan(resized.path, resized.options).map(page => page.frame.rotation)
    == plan(usual.path, usual.options).map(page => page.frame.rotation)
}

// With no margin, rounding puts the path a little inside the page's edge or a little outside it.
test "with no margin, a legend touches none of its page's stretch" (shape: Shape, seed: u64) {
  var rng = random.new(seed +% 1)
  origin = Point { x: rng.float(), y: rng.float() }
  Request { path, options } = moved(sample(shape, seed), 1.0 + rng.float(), origin)
  far_corner = Point { x: options.page.width, y: options.page.height }
  column = Dimensions { ..options.page, width: options.page.width / 4.0 }
  for page in plan(path, Options { ..options, margin: 0.0, legend: each(options.legend, column) }) {
    legend = page.legend else continue
    far = legend.at + Point { x: legend.size.width, y: legend.size.height }
    for spot in model.piece_of(path, page.start, page.end) {
      paper = page.frame.to_paper(spot).max(Point.zero()).min(far_corner)
      expect not (legend.at.x <= paper.x <= far.x and legend.at.y <= paper.y <= far.y)
    }
  }
}

test "a page that's almost all margin is planned" (shape: Shape, seed: u64) {
  Request { path, options } = sample(shape, seed)
  var rng = random.new(seed +% 1)
  extra = 10.0.pow(rng.float() * 8.8) / options.scale
  page = Dimensions {
    width: options.page.width + 2.0 * extra,
    height: options.page.height + 2.0 * extra,
  }

  expect plan(path, Options { ..options, page, margin: options.margin + extra }) succeeds
}

test "a path that trembles by steps too small to measure is planned" (shape: Shape, seed: u64) {
  Request { path, options } = sample(shape, seed)
  var rng = random.new(seed +% 1), shaky = List<Point>()
  for spot in path {
    size = 10.0.powi(rng.below(10) - 17)
    for _ in 0..=rng.below(4) {
      shaky.push(spot + Point { x: rng.float() - 0.5, y: rng.float() - 0.5 } * size)
    }
  }

  for page in plan(shaky, options) {
    for spot in model.piece_of(shaky, page.start, page.end) {
      expect model.depth_inside(page.frame, spot) >= options.margin * options.scale - 1e-6
    }
  }
}

// Any stretch that's as long as the overlap has to be on one page, so no plan could get past it.
test "an overlap is refused only if no page can hold it somewhere" (shape: Shape, seed: u64) {
  Request { path, options } = sample(shape, seed)
  var rng = random.new(seed +% 1)
  overlap = F64(50 + 10 * rng.below(12))
  _ = plan(path, Options { ..options, overlap, legend: none }) catch problem {
    :overlap_too_long(start) = problem else panic("refused as: {problem}")
    expect 0.0 <= start < model.length_of(path)
    expect not model.fits(path, options, start, start + overlap * 1.00001, slack: -1e-6)
    return
  }
}

test "a page carries an exact fit, though its route has far coarser rounding" (seed: u64) {
  var rng = random.new(seed)
  rotation = rng.float() * 360.0
  axis = Point { x: rotation.to_radians().cos(), y: rotation.to_radians().sin() }
  path = [axis * -1000.0, Point.zero()]
  side_trails: List<SideTrail> = [SideTrail { points: [axis.perpendicular() * 2.0] }]
  page = Dimensions { width: 4.0, height: 2.0 }
  pages = plan(path, Options { scale: 1.0, page, rotations: [rotation], side_trails })
  expect pages.size == 250 and pages[249].carries == [0]
}
