// Plans the long trail and its side trails from the far end, so that most pages have to be turned.
import random

import routepages { Options, Point }

import ./long_trail { options_for, plan_and_report, side_trails_of, wander }

fn main() -> u8 {
  var rng = random.new(7)
  trail = wander(Point { x: 5e5, y: 4e6 }, 0.0, 1_000_000, edit rng).reversed()
  options = Options {
    ..options_for(trail),
    rotations: routepages.rotations_within(180.0),
    side_trails: side_trails_of(trail, edit rng),
    read_forward: true,
  }

  (pages, _) = plan_and_report(trail, options)
  main_pages = pages.filter(page => page.side_trail is none)
  turned = main_pages.count(page => page.frame.rotation.abs() > 90.0)
  if turned > main_pages.size / 2 and main_pages.all(page => page.legend is not none) {
    0
  } else {
    1
  }
}
