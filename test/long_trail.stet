// Plans a 4,000 km trail of a million points, with every option in use.
import random

import routepages { Dimensions, Landmark, Options, Point }

fn main() -> u8 {
  var rng = random.new(7), heading = 0.0
  var trail: List<Point> = [Point { x: 5e5, y: 4e6 }]
  for index in 1..1_000_000 {
    heading = heading * 0.999 + (rng.float() - 0.5) * 0.2
    trail.push(trail[index - 1] + Point { x: heading.cos(), y: heading.sin() } * 4.0)
  }

  options = Options {
    scale: 25.0,
    page: Dimensions { width: 277.0, height: 190.0 },
    margin: 15.0,
    overlap: 500.0,
    rotations: routepages.rotations_within(90.0),
    landmarks: List.filled_by(2000, index => Landmark { at: trail[index * 500], clearance: 300.0 }),
    legend: Dimensions { width: 60.0, height: 35.0 },
  }

  started = Clock.monotonic()
  pages = routepages.plan(trail, options)
  without_legend = pages.count(page => page.legend is none)
  Console.print(
    "{pages.size} pages in {Clock.monotonic() - started}, {without_legend} with no legend"
  )

  // A page is at least 6,175 m long inside its margins, so even a straight trail takes only 705.
  if pages.size <= 705 and without_legend == 0 { 0 } else { 1 }
}
