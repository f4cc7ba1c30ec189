// Points, sizes and upright boxes in the plane.
import vectors { Vec2 }

pub type Point = Vec2<F64>

pub data Dimensions { width: F64, height: F64 }

pub fn point(x: F64, y: F64) -> Point { Point { x, y } }

// Unlike `length`, this doesn't overflow or underflow on the way to its answer.
pub fn distance_between(a: Point, b: Point) -> F64 {
  claim if a.is_finite() and b.is_finite() {
    result >= (b.x - a.x).abs() and result >= (b.y - a.y).abs()
  }

  // `hypot` is never below the longer side, but the prover can't see that.
  (b.x - a.x).hypot(b.y - a.y).max_ignoring_nan((b - a).max_abs_component())
}

// Returns the unit vector that's this many degrees counterclockwise from the x axis. Quarter turns
// are exact, so that an upright or a sideways page lines up with the axes.
pub fn direction_of(degrees: F64) -> Point {
  turn = degrees.floor_mod(360.0)
  if turn == 90.0 { return point(0.0, 1.0) }
  if turn == 180.0 { return point(-1.0, 0.0) }
  if turn == 270.0 { return point(0.0, -1.0) }
  point(turn.to_radians().cos(), turn.to_radians().sin())
}

// Measures a vector along the unit vector `axis`, and across it to the left.
pub fn onto_axis(vector: Point, axis: Point) -> Point {
  point(axis.dot(vector), axis.cross(vector))
}

// An upright box, including its edges.
pub data Bounds { low: Point, high: Point }

pub fn Bounds.at(spot: Point) -> Bounds { Bounds { low: spot, high: spot } }

pub fn Bounds.around(spots: [Point]) -> Bounds {
  require not spots.is_empty()

  var box = Bounds.at(spots[0])
  for spot in spots[1..] { box = box.including(spot) }
  box
}

pub fn Bounds.including(self, spot: Point) -> Bounds {
  Bounds { low: @low.min(spot), high: @high.max(spot) }
}

pub fn Bounds.union(self, other: Bounds) -> Bounds { @including(other.low).including(other.high) }

pub fn Bounds.padded(self, padding: F64) -> Bounds {
  Bounds { low: @low - point(padding, padding), high: @high + point(padding, padding) }
}

pub fn Bounds.meets(self, other: Bounds) -> Bool {
  (@low.x <= other.high.x and other.low.x <= @high.x)
    and (@low.y <= other.high.y and other.low.y <= @high.y)
}

// Whether a place is beyond none of the sides. That holds for NaN too, which spares the proofs from
// ruling out overflow.
pub spec fn Bounds.encloses(self, spot: Point) -> Bool {
  not (spot.x < @low.x or @high.x < spot.x or spot.y < @low.y or @high.y < spot.y)
}

// This is 0 for a place inside the box.
pub fn Bounds.distance_to(self, spot: Point) -> F64 {
  distance_between(spot, spot.max(@low).min(@high))
}

pub fn Bounds.corners(self) -> [Point; 4] {
  [@low, point(@high.x, @low.y), @high, point(@low.x, @high.y)]
}

pub fn Bounds.center(self) -> Point { (@low + @high) / 2.0 }

pub fn Bounds.span(self) -> Point { @high - @low }

// Whether the box is no wider than `room.x` and no taller than `room.y`.
pub fn Bounds.fits(self, room: Point) -> Bool { @span().x <= room.x and @span().y <= room.y }

// A box at any angle. `turned` is measured along `axis` and across it, and `upright` is around
// that.
pub type TurnedBox { axis: Point, turned: Bounds, upright: Bounds }

// Returns a box that holds everything within `padding` of the spots, and of the places between
// them.
pub fn TurnedBox.around(spots: [Point], axis: Point, padding: F64) -> TurnedBox {
  require not spots.is_empty()

  var turned = Bounds.at(onto_axis(spots[0], axis)), upright = Bounds.at(spots[0])
  for spot in spots[1..] {
    turned = turned.including(onto_axis(spot, axis))
    upright = upright.including(spot)
  }

  TurnedBox { axis, turned: turned.padded(padding), upright: upright.padded(padding) }
}

// Two boxes meet unless there's a gap between them along a side of one or the other.
pub fn TurnedBox.meets(self, other: Bounds) -> Bool {
  if not @upright.meets(other) { return false }
  var seen = Bounds.at(onto_axis(other.low, @axis))
  for corner in other.corners() { seen = seen.including(onto_axis(corner, @axis)) }
  @turned.meets(seen)
}
