// Proves that a page which holds two places on a segment holds those between them, in spite of
// rounding. `extent` bounds the coordinates, and each error is measured as a fraction of it.
import ./error_bounds { is_mix, is_moderate }
import ./geometry { Point, onto_axis }

pub spec fn is_within(spot: Point, limit: F64) -> Bool {
  spot.x.abs() <= limit and spot.y.abs() <= limit
}

pub spec fn between(from: Point, to: Point, fraction: F64) -> Point {
  from + (to - from) * fraction
}

pub spec data Segment { from: Point, to: Point, extent: F64 }

pub spec fn Segment.is_bounded(self) -> Bool {
  is_moderate(@extent) and is_within(@from, @extent) and is_within(@to, @extent)
}

// Whether a place is this fraction of the way along, as nearly as rounding allows.
pub spec fn Segment.has(self, spot: Point, fraction: F64) -> Bool {
  0.0 <= fraction <= 1.0
    and is_within(spot, @extent * 1.001)
    and is_within(spot - between(@from, @to, fraction), @extent * 1e-14)
}

pub spec data Place { spot: Point, fraction: F64 }

// What all the pages have in common. `shorter`, `margin` and `tolerance` are in paper units.
pub spec data Paper { scale: F64, shorter: F64, margin: F64, tolerance: F64, extent: F64 }

// Whether rounding on the ground is far too small to see on the paper.
pub spec fn Paper.is_precise(self) -> Bool {
  is_moderate(@extent)
    and 1e-12 <= @scale <= 1e12
    and 1e-12 <= @shorter <= 1e12
    and 0.0 <= @margin <= @shorter
    and 0.0 <= @tolerance <= @shorter * 1.1e-6
    and @extent * 3e-8 <= @shorter * @scale
}

pub spec fn Paper.has_side(self, side: F64) -> Bool {
  @shorter <= side <= 1e12 and side <= @shorter * 4e7
}

// Whether a place at this offset from a page's center is inside the margin, less `slack`.
pub spec fn Paper.holds(self, offset: F64, side: F64, slack: F64) -> Bool {
  @margin - slack <= offset / @scale + side / 2.0 <= side - (@margin - slack)
}

pub spec fn Paper.holds_place(
  self,
  size: Point,
  axis: Point,
  center: Point,
  spot: Point,
  slack: F64,
) -> Bool {
  offset = onto_axis(spot - center, axis)
  @holds(offset.x, size.x, slack) and @holds(offset.y, size.y, slack)
}

pub proof fn page_is_convex(
  paper: Paper,
  size: Point,
  axis: Point,
  center: Point,
  segment: Segment,
  first: Place,
  middle: Place,
  last: Place,
) {
  require paper.is_precise(), paper.has_side(size.x), paper.has_side(size.y)
  require segment.is_bounded(), identical(segment.extent, paper.extent)
  require is_within(axis, 1.001), is_within(center, paper.extent * 2.0)
  require segment.has(first.spot, first.fraction),
    segment.has(middle.spot, middle.fraction),
    segment.has(last.spot, last.fraction)
  require first.fraction <= middle.fraction <= last.fraction
  require paper.holds_place(size, axis, center, first.spot, paper.tolerance)
  require paper.holds_place(size, axis, center, last.spot, paper.tolerance)

  claim paper.holds_place(size, axis, center, middle.spot, paper.shorter * 1e-4)

  from = onto_axis(segment.from - center, axis)
  to = onto_axis(segment.to - center, axis)
  a = onto_axis(first.spot - center, axis)
  b = onto_axis(middle.spot - center, axis)
  c = onto_axis(last.spot - center, axis)
  offset_is_linear(axis, center, segment, first.spot, first.fraction)
  offset_is_linear(axis, center, segment, middle.spot, middle.fraction)
  offset_is_linear(axis, center, segment, last.spot, last.fraction)
  side_is_convex(
    paper, size.x, from.x, to.x, a.x, first.fraction, b.x, middle.fraction, c.x, last.fraction,
  )
  side_is_convex(
    paper, size.y, from.y, to.y, a.y, first.fraction, b.y, middle.fraction, c.y, last.fraction,
  )
}

pub proof fn has_its_places(segment: Segment, fraction: F64) {
  require segment.is_bounded(), 0.0 <= fraction <= 1.0

  claim segment.has(between(segment.from, segment.to, fraction), fraction)
  claim segment.has(segment.from, 0.0) and segment.has(segment.to, 1.0)

  error_bounds.mix_is_bounded(segment.from.x, segment.to.x, fraction, segment.extent)
  error_bounds.mix_is_bounded(segment.from.y, segment.to.y, fraction, segment.extent)
}

pub proof fn has_places_at_start(segment: Segment, place: Place) {
  require segment.is_bounded(),
    Segment { ..segment, to: segment.from }.has(place.spot, place.fraction)

  claim segment.has(place.spot, 0.0)

  prove between(segment.from, segment.from, place.fraction) == segment.from
  prove between(segment.from, segment.to, 0.0) == segment.from
}

pub proof fn components_are_within(spot: Point, limit: F64) {
  require spot.max_abs_component() <= limit

  claim is_within(spot, limit)
}

// Moving a segment's ends by a rounding step moves the places on it by little more.
pub proof fn has_places_of_twin(segment: Segment, from: Point, to: Point, fraction: F64) {
  require segment.is_bounded(), is_within(from, segment.extent), is_within(to, segment.extent)
  require is_within(from - segment.from, segment.extent * 3e-16)
  require is_within(to - segment.to, segment.extent * 3e-16), 0.0 <= fraction <= 1.0

  claim segment.has(between(from, to, fraction), fraction)

  error_bounds.mix_is_bounded(from.x, to.x, fraction, segment.extent)
  error_bounds.mix_is_bounded(from.y, to.y, fraction, segment.extent)
  error_bounds.mixing_keeps_near(
    from.x, to.x, segment.from.x, segment.to.x, fraction, segment.extent,
  )
  error_bounds.mixing_keeps_near(
    from.y, to.y, segment.from.y, segment.to.y, fraction, segment.extent,
  )
}

proof fn offset_is_linear(
  axis: Point,
  center: Point,
  segment: Segment,
  spot: Point,
  fraction: F64,
) {
  require segment.is_bounded(), segment.has(spot, fraction)
  require is_within(axis, 1.001), is_within(center, segment.extent * 2.0)

  spec extent = segment.extent
  spec offset = onto_axis(spot - center, axis)
  spec start = onto_axis(segment.from - center, axis)
  spec end = onto_axis(segment.to - center, axis)
  claim is_mix(offset.x, start.x, end.x, fraction, extent * 7.0, extent * 2e-13)
  claim is_mix(offset.y, start.y, end.y, fraction, extent * 7.0, extent * 2e-13)

  place = spot - center
  from = segment.from - center
  to = segment.to - center
  error_bounds.term_is_linear(
    axis.x, center.x, segment.from.x, segment.to.x, fraction, spot.x, extent,
  )
  error_bounds.term_is_linear(
    axis.y, center.x, segment.from.x, segment.to.x, fraction, spot.x, extent,
  )
  error_bounds.term_is_linear(
    axis.x, center.y, segment.from.y, segment.to.y, fraction, spot.y, extent,
  )
  error_bounds.term_is_linear(
    axis.y, center.y, segment.from.y, segment.to.y, fraction, spot.y, extent,
  )
  error_bounds.sum_is_linear(
    axis.x * place.x,
    axis.x * from.x,
    axis.x * to.x,
    axis.y * place.y,
    axis.y * from.y,
    axis.y * to.y,
    fraction,
    extent * 3.1,
    extent * 5e-14,
  )
  error_bounds.difference_is_linear(
    axis.x * place.y,
    axis.x * from.y,
    axis.x * to.y,
    axis.y * place.x,
    axis.y * from.x,
    axis.y * to.x,
    fraction,
    extent * 3.1,
    extent * 5e-14,
  )
  prove extent * 5e-14 * 2.01 + extent * 3.1 * 1e-14 <= extent * 2e-13
}

proof fn side_is_convex(
  paper: Paper,
  side: F64,
  from: F64,
  to: F64,
  a: F64,
  first: F64,
  b: F64,
  middle: F64,
  c: F64,
  last: F64,
) {
  require paper.is_precise(), paper.has_side(side), 0.0 <= first <= middle <= last <= 1.0
  require is_mix(a, from, to, first, paper.extent * 7.0, paper.extent * 2e-13)
  require is_mix(b, from, to, middle, paper.extent * 7.0, paper.extent * 2e-13)
  require is_mix(c, from, to, last, paper.extent * 7.0, paper.extent * 2e-13)
  require paper.holds(a, side, paper.tolerance), paper.holds(c, side, paper.tolerance)

  claim paper.holds(b, side, paper.shorter * 1e-4)

  error_bounds.mixes_keep_order(from, to, a, first, b, middle, paper.extent)
  error_bounds.mixes_keep_order(from, to, b, middle, c, last, paper.extent)

  // The segment runs either up this side of the page or down it.
  if from <= to {
    holds_what_is_between(paper, side, a, b, c)
  } else {
    holds_what_is_between(paper, side, c, b, a)
  }
}

proof fn holds_what_is_between(paper: Paper, side: F64, low: F64, offset: F64, high: F64) {
  require paper.is_precise(), paper.has_side(side)
  require low.abs() <= paper.extent * 7.0,
    offset.abs() <= paper.extent * 7.0,
    high.abs() <= paper.extent * 7.0
  require low <= offset + paper.extent * 2e-13 * 2.5, offset <= high + paper.extent * 2e-13 * 2.5
  require paper.holds(low, side, paper.tolerance), paper.holds(high, side, paper.tolerance)

  claim paper.holds(offset, side, paper.shorter * 1e-4)

  Paper { scale, shorter, margin, tolerance, extent } = paper
  error_bounds.dividing_keeps_order(low, offset, scale, shorter, extent)
  error_bounds.dividing_keeps_order(offset, high, scale, shorter, extent)
  error_bounds.centering_keeps_order(low / scale, offset / scale, side, shorter, margin, tolerance)
  error_bounds.centering_keeps_order(offset / scale, high / scale, side, shorter, margin, tolerance)
}
