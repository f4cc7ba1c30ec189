// Proves that a place in a box on the ground is never, on paper, beyond all of that box's corners.
// That needs no allowance for rounding, which never reverses the order of two numbers.
//
// Order is written as `not (b < a)` here, so that it also holds of any NaN that overflow gives.
import ./frame { Frame }
import ./geometry { Bounds, Point, point }

pub proof fn corners_enclose(frame: Frame, axis: Point, box: Bounds, spot: Point) {
  spec paper = frame.to_paper_along(axis, spot)
  spec a = frame.to_paper_along(axis, box.low)
  spec b = frame.to_paper_along(axis, point(box.high.x, box.low.y))
  spec c = frame.to_paper_along(axis, box.high)
  spec d = frame.to_paper_along(axis, point(box.low.x, box.high.y))
  claim if box.encloses(spot) {
    is_among(paper.x, a.x, b.x, c.x, d.x) and is_among(paper.y, a.y, b.y, c.y, d.y)
  }

  if not box.encloses(spot) { return }
  (low, offset, high) = (box.low - frame.center, spot - frame.center, box.high - frame.center)
  x = Range { low: low.x, value: offset.x, high: high.x }
  y = Range { low: low.y, value: offset.y, high: high.y }
  prove x.is_ordered() and y.is_ordered()
  along = x.times(axis.x).plus(y.times(axis.y))
  across = y.times(axis.x).minus(x.times(axis.y))
  scaling_keeps_between(along, frame.scale, frame.size.width / 2.0)
  scaling_keeps_between(across, frame.scale, frame.size.height / 2.0)

  // Each end of those ranges is one of the corners, whichever way the axis points.
  prove is_among(paper.x, a.x, b.x, c.x, d.x)
  prove is_among(paper.y, a.y, b.y, c.y, d.y)
}

pub spec fn is_among(value: F64, a: F64, b: F64, c: F64, d: F64) -> Bool {
  not (a < value and b < value and c < value and d < value)
    and not (a > value and b > value and c > value and d > value)
}

spec data Range { low: F64, value: F64, high: F64 }

spec fn Range.is_ordered(self) -> Bool { not (@value < @low) and not (@high < @value) }

spec fn Range.times(self, factor: F64) -> Range {
  claim if @is_ordered() { result.is_ordered() }

  (low, high) = if factor >= 0.0 { (@low, @high) } else { (@high, @low) }
  Range { low: factor * low, value: factor * @value, high: factor * high }
}

spec fn Range.plus(self, other: Range) -> Range {
  claim if @is_ordered() and other.is_ordered() { result.is_ordered() } by {
    sums_keep_order(@low, @value, other.low, other.value)
    sums_keep_order(@value, @high, other.value, other.high)
  }

  Range { low: @low + other.low, value: @value + other.value, high: @high + other.high }
}

spec fn Range.minus(self, other: Range) -> Range {
  claim if @is_ordered() and other.is_ordered() { result.is_ordered() } by {
    sums_keep_order(@low, @value, other.value, other.high)
    sums_keep_order(@value, @high, other.low, other.value)
  }

  Range { low: @low - other.high, value: @value - other.value, high: @high - other.low }
}

proof fn sums_keep_order(a: F64, b: F64, c: F64, d: F64) {
  require not (b < a), not (d < c)

  claim not (b + d < a + c)
  claim not (b - c < a - d)

  prove not (b + c < a + c)
  prove not (b + d < b + c)
  prove not (b - d < a - d)
  prove not (b - c < b - d)
}

proof fn scaling_keeps_between(range: Range, scale: F64, middle: F64) {
  require range.is_ordered()

  spec low = range.low / scale + middle
  spec high = range.high / scale + middle
  claim is_among(range.value / scale + middle, low, low, high, high)
}
