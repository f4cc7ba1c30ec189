// Says which ways each page may be turned.
import random

import ./geometry { Point, direction_of }

// A rotation is held as the direction of the page's x axis. Either the pages all choose from one
// list, or each has been given its own.
pub type Turns = any_of(List<Point>) | one_each(List<Point>)

// Lets every page take any of the rotations.
pub fn Turns.among(rotations: [F64]) -> Turns {
  // In a sorted list each rotation tends to reach further than the last, and so needs a full scan.
  // In a shuffled one only about log n of them do.
  var axes = rotations.map(direction_of), rng = random.new(1)
  rng.shuffle(edit axes)
  :any_of(axes)
}

// `page` counts from 0.
pub fn Turns.axes_of(self, page: Int) -> [Point] {
  match self {
    :any_of(axes) => axes[..]
    :one_each(axes) => axes[page..page + 1]
  }
}
