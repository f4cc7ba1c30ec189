// Plans a 4,000 km trail of a million points, with landmarks and a legend, alone and with 500 side
// trails.
import math { tau }
import random

import routepages { Dimensions, Landmark, Options, Page, Point, SideTrail }

import ./timing { timed_plan }

// Returns points that are 4 m apart, and drift back toward a bearing.
pub fn wander(start: Point, bearing: F64, count: Int, edit rng: random.Rng) -> List<Point> {
  var trail: List<Point> = [start], heading = 0.0
  for index in 1..count {
    heading = heading * 0.999 + (rng.float() - 0.5) * 0.2
    trail.push(
      trail[index - 1] + Point { x: (bearing + heading).cos(), y: (bearing + heading).sin() } * 4.0
    )
  }

  trail
}

// Returns huts, and spurs and alternatives of up to 12 km.
pub fn side_trails_of(trail: [Point], edit rng: random.Rng) -> List<SideTrail> {
  List.filled_by(500, index => {
    (start, bearing, count) = (trail[rng.below(trail.size)], rng.float() * tau, 2 + rng.below(3000))
    points = wander(start, bearing, count, edit rng)
    if index % 3 == 0 {
      SideTrail { points: points.last_items(1) }
    } else {
      SideTrail { points, rejoins: index % 3 == 2 }
    }
  })
}

pub fn options_for(trail: [Point]) -> Options {
  Options {
    scale: 25.0,
    page: Dimensions { width: 277.0, height: 190.0 },
    margin: 15.0,
    overlap: 500.0,
    rotations: routepages.rotations_within(90.0),
    landmarks: List.filled_by(2000, index => Landmark { at: trail[index * 500], clearance: 300.0 }),
    legend: Dimensions { width: 60.0, height: 35.0 },
  }
}

// Prints a line about the pages, and returns them with the seconds that they took.
pub fn plan_and_report(trail: [Point], options: Options) -> (List<Page>, F64) {
  (pages, seconds) = timed_plan(trail, options)
  without_legend = pages.count(page => page.legend is none)
  carried = pages.sum(page => page.carries.size)
  taken = "{seconds.to_fixed(2)} s"
  Console.print(
    "{pages.size} pages in {taken}, {without_legend} with no legend, carrying {carried}"
  )
  (pages, seconds)
}

fn main() -> u8 {
  var rng = random.new(7)
  trail = wander(Point { x: 5e5, y: 4e6 }, 0.0, 1_000_000, edit rng)
  options = options_for(trail)
  (pages, alone) = plan_and_report(trail, options)

  // A page is at least 6,175 m long inside its margins, so even a straight trail takes only 705.
  if pages.size > 705 or pages.any(page => page.legend is none) { return 1 }

  (_, together) =
    plan_and_report(trail, Options { ..options, side_trails: side_trails_of(trail, edit rng) })
  if together <= 10.0 * alone { 0 } else { 1 }
}
