// How much to allow for rounding. Each allowance is a length on the ground.
//
// Which allowance to use, from the smallest up:
// - `grain` while searching for joins, to decide if a stretch fits or a page moves on.
// - `tolerance` to judge anything else, such as a finished page, a junction or a clearance. It's
//   wider, so that it accepts whatever the search found.
// - `tolerance_from` to measure from a place that may be far beyond the line.
// - `tolerance_at_joins` for a place or a length that depends on just where a join was put.
//
// Whose rounding to take it from:
// - `Line.rounding` for what depends on one line alone.
// - `Network.rounding_with_main` for a side trail's ends, which were found on the main route.
// - `Network.rounding` for a legend, which has to keep off every line.
import ./geometry { Point }

// A place goes through several roundings, so this is a dozen or more steps of a float.
const relative_grain = 4e-15

pub type Rounding {
  // The largest of a line's length, its coordinates and the page's sides, on the ground.
  pub readonly extent: F64,
  // Each join is only found to about a billionth of a page, and that adds up along the line, as
  // does the rounding of its distances.
  drift: F64,
}

// `room` is the page less its margins, on the ground.
pub fn Rounding.new(extent: F64, length: F64, room: Point) -> Rounding {
  Rounding { extent, drift: min(length * 1e-9, min(room.x, room.y) * 1e-6) }
}

// Returns this rounding for numbers as large as those of `other`, if they're larger.
pub fn Rounding.coarsened_to(self, other: Rounding) -> Rounding {
  if other.extent > @extent { Rounding { ..self, extent: other.extent } } else { self }
}

// Returns the most that rounding can move a place on the line by.
pub fn Rounding.grain(self) -> F64 { @extent * relative_grain }

// Returns the most that the finished pages may be off by.
pub fn Rounding.tolerance(self) -> F64 { @grain() * 8.0 }

pub fn Rounding.tolerance_from(self, spot: Point) -> F64 {
  @tolerance() * max(spot.max_abs_component() / @extent, 1.0)
}

pub fn Rounding.tolerance_at_joins(self) -> F64 { max(@tolerance(), @drift) }
