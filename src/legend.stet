// Finds a corner of a page where a legend hides nothing.
import ./enclosure { corners_enclose }
import ./frame { Frame }
import ./geometry { Bounds, Dimensions, Point, TurnedBox, distance_between, point }
import ./line { Line }
import ./network { Network }
import ./options { Options }

// They're tried in this order, so that the legend is in the same place on most pages.
pub table Corner | is_right: Bool | is_top: Bool {
  bottom_right   | true           | false
  bottom_left    | false          | false
  top_right      | true           | true
  top_left       | false          | true
}

pub data Legend {
  corner: Corner,
  // The legend's own bottom left corner, on the paper.
  at: Point,
  size: Dimensions,
}

// Returns a legend in a corner that's a margin away from the landmarks and `spots`, and from all of
// the route and the side trails that cross the page, even what belongs to other pages. `spots` are
// tried first, so it's quickest if they include the landmarks on the page.
pub fn clear_legend(
  network: Network,
  line: Line,
  frame: Frame,
  size: Dimensions,
  spots: [Point],
) -> Legend? {
  claim if result is some(legend) {
    identical(legend.size, size) and hides_no_landmark(legend, frame, line.options)
  }

  for corner in Corner.all {
    legend = legend_in(corner, frame.size, size)
    box = legend.with_margin(line.options.margin, frame.size)
    if is_clear(network, frame, box, spots) and misses_landmarks(line, frame, box) { return legend }
  }

  none
}

// Returns a legend that covers the same ground once its page is turned half a turn to `frame`, or
// none if rounding then puts a landmark within its margin.
pub fn opposite_legend(line: Line, frame: Frame, before: Legend) -> Legend? {
  corner = Corner.all.first_where(other => {
    other.is_right != before.corner.is_right and other.is_top != before.corner.is_top
  }) else panic("a corner has no opposite")

  legend = legend_in(corner, frame.size, before.size)
  box = legend.with_margin(line.options.margin, frame.size)
  if misses_landmarks(line, frame, box) { legend } else { none }
}

fn legend_in(corner: Corner, page: Dimensions, size: Dimensions) -> Legend {
  x = if corner.is_right { page.width - size.width } else { 0.0 }
  y = if corner.is_top { page.height - size.height } else { 0.0 }
  Legend { corner, at: point(x, y), size }
}

// Returns the part of the page that has to be empty.
fn Legend.with_margin(self, margin: F64, page: Dimensions) -> Bounds {
  box = Bounds { low: @at, high: @at + point(@size.width, @size.height) }.padded(margin)
  Bounds { low: box.low.max(Point.zero()), high: box.high.min(point(page.width, page.height)) }
}

fn misses_landmarks(line: Line, frame: Frame, box: Bounds) -> Bool {
  claim if result {
    every landmark in line.options.landmarks {
      not box.meets(Bounds.at(frame.to_paper(landmark.at)))
    }
  }

  axis = frame.axis()
  nearby = line.landmarks.without(ground => is_off_to_one_side(frame, axis, ground, box))
  not nearby.any(entry => box.meets(Bounds.at(frame.to_paper_along(axis, entry.landmark.at))))
}

// Whether all of a box on the ground is beyond one side of a box on the paper.
fn is_off_to_one_side(frame: Frame, axis: Point, ground: Bounds, paper: Bounds) -> Bool {
  claim every spot: Point {
    if result and ground.encloses(spot) {
      not paper.meets(Bounds.at(frame.to_paper_along(axis, spot)))
    }
  } by {
    corners_enclose(frame, axis, ground, spot)
  }

  corners = ground.corners().map(corner => frame.to_paper_along(axis, corner))
  corners.all(corner => corner.x < paper.low.x)
    or corners.all(corner => corner.x > paper.high.x)
    or corners.all(corner => corner.y < paper.low.y)
    or corners.all(corner => corner.y > paper.high.y)
}

// `needed` is on the paper.
fn is_clear(network: Network, frame: Frame, needed: Bounds, spots: [Point]) -> Bool {
  // Rounding can put a line that runs along the page's edge just outside it.
  box = needed.padded(network.rounding.tolerance() / frame.scale)
  axis = frame.axis()
  if spots.any(spot => box.meets(Bounds.at(frame.to_paper_along(axis, spot)))) { return false }

  // An upright box around a turned legend could hold thousands of segments that miss the legend.
  corners = box.corners().map(corner => frame.to_ground(corner))
  not network.any_segment(
    TurnedBox.around(corners, axis, network.rounding.tolerance()),
    (from, to) => {
      crosses(box, frame.to_paper_along(axis, from), frame.to_paper_along(axis, to))
    },
  )
}

// A segment misses a box only if it's off to one side, or the whole box is to one side of its line.
fn crosses(box: Bounds, from: Point, to: Point) -> Bool {
  if not box.meets(Bounds.at(from).including(to)) { return false }
  if from == to { return true }
  heading = (to - from) / distance_between(from, to)
  half_width = heading.perpendicular().abs().dot(box.span()) / 2.0
  heading.cross(box.center() - from).abs() <= half_width
}

// Whether each landmark on the page is more than the margin away from the legend.
pub spec fn hides_no_landmark(legend: Legend, frame: Frame, options: Options) -> Bool {
  every landmark in options.landmarks {
    not is_crowded(frame.to_paper(landmark.at), legend, frame.size, options.margin)
  }
}

spec fn is_crowded(paper: Point, legend: Legend, page: Dimensions, margin: F64) -> Bool {
  (0.0 <= paper.x <= page.width and 0.0 <= paper.y <= page.height)
    and legend.at.x - margin <= paper.x <= legend.at.x + legend.size.width + margin
    and legend.at.y - margin <= paper.y <= legend.at.y + legend.size.height + margin
}
