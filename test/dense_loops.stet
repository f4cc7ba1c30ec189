// Plans loop trails that leave little room for the legend, so that every turn and slide is tried.
// Each try should cost about the same however finely the trail is sampled.
import math { tau }
import random

import routepages { Dimensions, Options, Point }

import ./timing { timed_plan }

// Returns a loop with a random shape, which fits on one page.
fn loop_trail(seed: u64, point_count: Size) -> List<Point> {
  var rng = random.new(seed)
  radii = Point { x: 1800.0 + 1000.0 * rng.float(), y: 1800.0 }
  (lobes, depth) = (F64(rng.below(8)), 0.1 * rng.float())
  List.filled_by(point_count, index => {
    angle = tau * F64(index) / F64(point_count)
    Point { x: angle.cos(), y: angle.sin() } * radii * (1.0 + depth * (lobes * angle).sin())
  })
}

fn seconds_to_plan(trail: [Point]) -> F64 {
  options = Options {
    scale: 25.0,
    page: Dimensions { width: 277.0, height: 190.0 },
    margin: 15.0,
    overlap: 500.0,
    rotations: routepages.rotations_within(90.0, step: 3.0),
    legend: Dimensions { width: 130.0, height: 90.0 },
  }

  timed_plan(trail, options).1
}

fn main() -> u8 {
  var coarse = 0.0, fine = 0.0
  for seed in 0..4 {
    coarse += seconds_to_plan(loop_trail(u64(seed), 100))
    fine += seconds_to_plan(loop_trail(u64(seed), 100_000))
  }

  Console.print("{coarse.to_fixed(2)} s with 100 points, {fine.to_fixed(2)} s with 100,000")
  if fine <= 100.0 * coarse { 0 } else { 1 }
}
