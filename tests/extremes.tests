// Odd requests must end in pages or in a Problem. A panic here is a plan that failed its audit.
import random

import routepages { Dimensions, Landmark, Options, Point, SideTrail, plan }

import ./model
import ./samples { Request, Shape, sample }

// Each kind of length has its own size. They're often close, so that many requests get planned.
test "lengths of any size are planned or refused" (seed: u64, count: Small) {
  var rng = random.new(seed)
  spread = if rng.below(2) == 0 { 2 } else { 330 }
  base = F64(rng.below(301) - 150)
  sizes = List.filled_by(8, _ => 10.0.pow(base + F64(rng.below(2 * spread) - spread)))
  origin = Point { x: sizes[0] * 10.0.powi(rng.below(9)), y: 0.0 }
  path =
    List.filled_by(count + 1, _ => origin + Point { x: rng.float(), y: rng.float() } * sizes[1])
  scale = 10.0.powi(rng.below(2 * spread) - spread)
  page = Dimensions { width: sizes[2] / scale, height: sizes[3] / scale }
  options = Options {
    scale,
    page,
    margin: min(page.width, page.height) * rng.float() / 2.0,
    overlap: sizes[4] / 100.0,
    rotations: [rng.float() * sizes[5], rng.float() * 360.0],
    landmarks: [Landmark { at: origin + Point { x: sizes[6], y: 0.0 }, clearance: sizes[7] }],
    legend: Dimensions { width: page.width / 4.0, height: page.height / 4.0 },
    max_pages: 20,
  }

  pages = plan(path, options) catch _ { return }
  expect 1 <= pages.size <= 20 and pages.all(sheet => sheet.frame.center.is_finite())
}

test "the units don't change how many pages a path takes" (shape: Shape, seed: u64, power: i8) {
  Request { path, options } = sample(shape, seed)
  unit = 3.0.powi(Int(power))
  landmarks = options.landmarks.map(spot => {
    Landmark { at: spot.at * unit, clearance: spot.clearance * unit }
  })

  plain = Options { ..options, legend: none }
  scaled = Options { ..plain, scale: plain.scale * unit, overlap: plain.overlap * unit, landmarks }
  expect plan(path.map(spot => spot * unit), scaled).size == plan(path, plain).size
}

// Small whole numbers make ties: exact fits, overlaps that fill a page, and retraced segments.
type Small = Int where 0 <= it <= 6

test "a tie never breaks a plan" (
  steps: List<(Small, Small)>,
  sides: (Small, Small),
  overlap: Small,
  spots: List<(Small, Small, Small)>,
  turns: List<Small>,
  legend: (Small, Small)?,
) {
  set_time_limit(120s)
  var path: List<Point> = [Point { x: 0.0, y: 0.0 }]
  for index, (x, y) in steps {
    path.push(path[index] + Point { x: F64(x - 3), y: F64(y - 3) })
  }

  page = Dimensions { width: F64(sides.0 + 1), height: F64(sides.1 + 1) }
  options = Options {
    scale: 1.0,
    page,
    overlap: F64(overlap),
    rotations: [0.0] + turns.map(turn => F64(turn) * 45.0),
    landmarks: spots.map(((x, y, clearance)) => {
      Landmark { at: Point { x: F64(x), y: F64(y) }, clearance: F64(clearance) }
    }),
    legend: legend.map(((width, height)) => {
      Dimensions { width: page.width / F64(width + 1), height: page.height / F64(height + 1) }
    }),
  }

  pages = plan(path, options) catch problem {
    expect problem is :overlap_too_long(_) and options.overlap >= min(page.width, page.height)
    return
  }

  for index in 1..pages.size {
    expect pages[index - 1].start < pages[index].start and pages[index - 1].end < pages[index].end
  }
}

type Spots = List<(Small, Small)> where 1 <= it.size <= 6
type Trails = List<(Spots, Bool)> where it.size <= 6

fn points_of(spots: Spots) -> List<Point> { spots.map(((x, y)) => Point { x: F64(x), y: F64(y) }) }

test "a tie among side trails never breaks a plan" (
  spots: Spots,
  trails: Trails,
  sides: (Small, Small),
  overlap: Small,
  turn: Small,
  has_legend: Bool,
) {
  page = Dimensions { width: F64(sides.0 + 1), height: F64(sides.1 + 1) }
  options = Options {
    scale: 1.0,
    page,
    overlap: F64(overlap) / 2.0,
    rotations: [0.0, F64(turn) * 45.0],
    legend: if has_legend { Dimensions { width: 1.0, height: 1.0 } } else { none },
    side_trails: trails.map(((points, rejoins)) => SideTrail {
      points: points_of(points),
      rejoins,
    }),
  }

  pages = plan(points_of(spots), options) catch problem {
    if problem is :side_trail_without_length(index) {
      expect model.length_of(model.bridged(points_of(spots), options.side_trails[index])) == 0.0
    } else {
      expect problem is :overlap_too_long(_) | :side_trail_overlap_too_long(_, _)
      expect options.overlap >= min(page.width, page.height)
    }

    return
  }

  for index, trail in options.side_trails {
    marks = pages.flat_map(sheet => sheet.junctions.filter(mark => mark.side_trail == index))
    expect marks.any(mark => mark.kind is :leaves)
    expect marks.any(mark => mark.kind is :rejoins) == trail.rejoins
  }
}
