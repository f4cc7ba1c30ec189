// Random requests, for the tests of the package's rules.
import random

import routepages { Dimensions, Landmark, Options, Point, SideTrail }

import ./helpers { a4 }
import ./model

// A grid's segments run along the page's edges and fill it exactly, which is where rounding hurts.
pub type Shape = trail | switchbacks | grid | scribble

pub data Request { path: List<Point>, options: Options }

// The room on a page is at least 50 each way on the ground, so any path gets past the overlap.
pub fn sample(shape: Shape, seed: u64) -> Request {
  var rng = random.new(seed)
  far = if rng.below(3) == 0 { 5e6 } else { 0.0 }
  var path: List<Point> = [Point { x: far, y: -far }], heading = rng.float() * 6.0
  for index in 0..rng.below(60) {
    heading += (rng.float() - 0.5) * 1.5
    ahead = Point { x: heading.cos(), y: heading.sin() }
    step = match shape {
      :trail => ahead * rng.float() * 30.0
      :switchbacks => Point { x: if index % 2 == 0 { 70.0 } else { -70.0 }, y: 9.0 } * rng.float()
      :grid => Point { x: F64(rng.below(4) - 1), y: F64(rng.below(3) - 1) } * 20.0
      :scribble => Point { x: rng.float() - 0.5, y: rng.float() - 0.5 } * 150.0
    }

    path.push(path[index] + step)
  }

  var rotations: List<F64> = [F64(rng.below(4) * 90)]
  for _ in 0..rng.below(4) { rotations.push(F64(rng.below(48) * 15 - 360)) }
  overlap = F64(rng.below(5) * 10)
  size = Dimensions { width: 60.0, height: 40.0 }
  landmarks = List.filled_by(rng.below(12), _ => {
    Landmark { at: path[rng.below(path.size)], clearance: F64(rng.below(7) * 5) }
  })

  legend = Dimensions { width: F64(1 + rng.below(25)), height: F64(1 + rng.below(15)) }
  options = Options { scale: 2.0, page: size, margin: 5.0, overlap, rotations, landmarks, legend }
  Request {
    path,
    options: if rng.below(2) == 0 { options } else { on_other_paper(options, edit rng) },
  }
}

// Returns a request with many landmarks, a few of which ask for more clearance than a page can
// give.
pub fn crowded_sample(shape: Shape, seed: u64) -> Request {
  Request { path, options } = sample(shape, seed)
  var rng = random.new(seed +% 1)
  landmarks = List.filled_by(30, _ => {
    at = model.place_at(path, rng.float() * model.length_of(path))
    Landmark { at, clearance: rng.float() * if rng.below(10) == 0 { 600.0 } else { 20.0 } }
  })

  Request { path, options: Options { ..options, landmarks, legend: none } }
}

// Returns a request with huts, spurs and alternatives, which start on the route or beside it.
pub fn branching_sample(shape: Shape, seed: u64) -> Request {
  Request { path, options } = sample(shape, seed)
  var rng = random.new(seed +% 2), side_trails = List<SideTrail>()
  for _ in 0..=rng.below(6) {
    other = sample(shape, u64(rng.below(1_000_000))).path
    start = path[rng.below(path.size)]
    wandering = other.map(spot => spot - other[0] + start)
    points = wandering[rng.below(min(other.size, 2))..].first_items([1, 2, 4, 20][rng.below(4)])
    trail = SideTrail { points, rejoins: rng.below(3) == 0 }
    if model.length_of(model.bridged(path, trail)) > 0.0 { side_trails.push(trail) }
  }

  Request { path, options: Options { ..options, side_trails } }
}

// Returns a request that reads forward, and allows the half turns of most of its rotations.
pub fn forward_sample(shape: Shape, seed: u64) -> Request {
  Request { path, options } = branching_sample(shape, seed)
  var rng = random.new(seed +% 3), rotations = copy options.rotations
  for rotation in options.rotations {
    if rng.below(4) == 0 { continue }
    rotations.insert(rng.below(rotations.size + 1), rotation + [180.0, -180.0][rng.below(2)])
  }

  Request { path, options: Options { ..options, rotations, read_forward: true } }
}

// Returns a line of a few long legs, with a legend so large that a page is often split for it. The
// line may be a side trail, from a main route that's only one point.
pub fn cramped_sample(seed: u64) -> Request {
  var rng = random.new(seed)
  line = List.filled_by(4 + rng.below(4), _ => Point { x: rng.float(), y: rng.float() } * 9000.0)
  landmarks = List.filled_by(rng.below(5), _ => {
    at = model.place_at(line, rng.float() * model.length_of(line))
    Landmark { at, clearance: rng.float() * 1500.0 }
  })

  options = Options {
    ..a4,
    overlap: F64(rng.below(3) * 500),
    rotations: [0.0, 90.0, 45.0].first_items(1 + rng.below(3)),
    landmarks,
    legend: Dimensions { width: 80.0 + rng.float() * 60.0, height: 60.0 + rng.float() * 35.0 },
  }

  if rng.below(3) > 0 { return Request { path: line, options } }
  side_trails: List<SideTrail> = [SideTrail { points: line }]
  Request { path: [line[0]], options: Options { ..options, side_trails } }
}

// Changes the scale, the page's shape and the margin, which may become 0.
fn on_other_paper(options: Options, edit rng: random.Rng) -> Options {
  scale = [0.3, 1.0, 7.0][rng.below(3)]
  margin = F64(rng.below(3) * 8) / scale
  side = [50.0, 60.0, 100.0, 140.0]
  page = Dimensions {
    width: side[rng.below(4)] / scale + 2.0 * margin,
    height: side[rng.below(4)] / scale + 2.0 * margin,
  }

  legend = Dimensions {
    width: page.width * F64(1 + rng.below(8)) / 16.0,
    height: page.height * F64(1 + rng.below(8)) / 16.0,
  }

  Options { ..options, scale, page, margin, legend }
}
