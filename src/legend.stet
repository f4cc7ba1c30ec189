// Finds a corner of a page where a legend hides nothing.
import ./enclosure { corners_enclose }
import ./frame { Frame }
import ./geometry { Bounds, Dimensions, Point, TurnedBox, distance_between, point }
import ./line { Line }
import ./network { Network }
import ./options { Options }

// They're tried in this order, so that the legend is in the same place on most pages.
pub table Corner | is_right: Bool | is_top: Bool {
  bottom_right   | true           | false
  bottom_left    | false          | false
  top_right      | true           | true
  top_left       | false          | true
}

pub data Legend {
  corner: Corner,
  // The legend's own bottom left corner, on the paper.
  at: Point,
  size: Dimensions,
}

// Looks for one page's legend, in whichever frames the page is tried at.
pub type CornerSearch {
  network: read Network,
  pub readonly line: read Line,
  // Where the page's stretch starts, and the length of the page's diagonal, on the ground.
  start: Point,
  diagonal: F64,
  // The places of the landmarks within a diagonal of `start`. Leaving any out would only cost time.
  nearby: List<Point>,
}

pub fn CornerSearch.new(network: Network, line: Line, start: Point) -> CornerSearch {
  claim identical(result.line, line)

  diagonal = line.options.page.width.hypot(line.options.page.height) * line.options.scale
  nearby = line.landmarks.near(Bounds.at(start).padded(diagonal))
    .map(entry => entry.landmark.at)
    .filter(spot => distance_between(spot, start) <= diagonal)
  CornerSearch { network, line, start, diagonal, nearby }
}

// The part of a page that has to be empty. `box` is a legend with its margin, on the paper, and
// `padded` is that with any slack for rounding. `axis` is the frame's.
data Clearing { frame: Frame, axis: Point, box: Bounds, padded: Bounds }
  where padded.low.x <= box.low.x
    and padded.low.y <= box.low.y
    and box.high.x <= padded.high.x
    and box.high.y <= padded.high.y

fn Clearing.to_paper(self, ground: Point) -> Point { @frame.to_paper_along(@axis, ground) }

fn Clearing.touches(self, ground: Point) -> Bool { @padded.meets(Bounds.at(@to_paper(ground))) }

// Where landmarks crowd a page, the search for a corner spends most of its time here.
simd fn Clearing.touches_any(self, spots: [Point]) -> Bool { spots.any(spot => @touches(spot)) }

// Returns a legend in a corner that's a margin away from the landmarks, and from all of the route
// and the side trails that cross the page, even what belongs to other pages.
pub fn CornerSearch.clear_legend(self, frame: Frame, size: Dimensions) -> Legend? {
  claim if result is some(legend) {
    identical(legend.size, size) and hides_no_landmark(legend, frame, @line.options)
  }

  // Rounding can put a line that runs along the page's edge just outside it.
  slack = @network.rounding.tolerance() / frame.scale
  axis = frame.axis()
  for corner in Corner.all {
    legend = legend_in(corner, frame.size, size)
    box = legend.with_margin(@line.options.margin, frame.size)
    clearing = Clearing { frame, axis, box, padded: box.padded(slack) }

    // This shortcut changes no answer. Searching the whole index for each corner takes several
    // times as long where landmarks crowd the page, but only that search is proved to miss none.
    if clearing.touches_any(@nearby) { continue }
    if @misses_lines(clearing) and @misses_landmarks(clearing) { return legend }
  }

  none
}

// Returns a legend that covers the same ground once its page is turned half a turn to `frame`, or
// none if rounding then puts a landmark within its margin.
pub fn CornerSearch.opposite_legend(self, frame: Frame, before: Legend) -> Legend? {
  corner = Corner.all.first_where(other => {
    other.is_right != before.corner.is_right and other.is_top != before.corner.is_top
  }) else panic("a corner has no opposite")

  legend = legend_in(corner, frame.size, before.size)
  box = legend.with_margin(@line.options.margin, frame.size)
  clearing = Clearing { frame, axis: frame.axis(), box, padded: box }
  if @misses_landmarks(clearing) { legend } else { none }
}

fn legend_in(corner: Corner, page: Dimensions, size: Dimensions) -> Legend {
  x = if corner.is_right { page.width - size.width } else { 0.0 }
  y = if corner.is_top { page.height - size.height } else { 0.0 }
  Legend { corner, at: point(x, y), size }
}

// Returns the part of the page that has to be empty.
fn Legend.with_margin(self, margin: F64, page: Dimensions) -> Bounds {
  box = Bounds { low: @at, high: @at + point(@size.width, @size.height) }.padded(margin)
  Bounds { low: box.low.max(Point.zero()), high: box.high.min(point(page.width, page.height)) }
}

// Whether a landmark blocks a corner, which allows for rounding. One that measures more than a
// diagonal from the page's start is off the page or on its very tip, and gets no slack.
fn CornerSearch.is_in_the_way(self, clearing: Clearing, spot: Point) -> Bool {
  if distance_between(spot, @start) <= @diagonal { return clearing.touches(spot) }
  clearing.box.meets(Bounds.at(clearing.to_paper(spot)))
}

fn CornerSearch.misses_landmarks(self, clearing: Clearing) -> Bool {
  claim if result {
    every landmark in @line.options.landmarks {
      not clearing.box.meets(Bounds.at(clearing.to_paper(landmark.at)))
    }
  }

  Clearing { frame, axis, padded, .. } = clearing
  left = @line.landmarks.without(ground => is_off_to_one_side(frame, axis, ground, padded))
  not left.any(entry => @is_in_the_way(clearing, entry.landmark.at))
}

// Whether all of a box on the ground is beyond one side of a box on the paper.
fn is_off_to_one_side(frame: Frame, axis: Point, ground: Bounds, paper: Bounds) -> Bool {
  claim every spot: Point {
    if result and ground.encloses(spot) {
      not paper.meets(Bounds.at(frame.to_paper_along(axis, spot)))
    }
  } by {
    corners_enclose(frame, axis, ground, spot)
  }

  corners = ground.corners().map(corner => frame.to_paper_along(axis, corner))
  corners.all(corner => corner.x < paper.low.x)
    or corners.all(corner => corner.x > paper.high.x)
    or corners.all(corner => corner.y < paper.low.y)
    or corners.all(corner => corner.y > paper.high.y)
}

// Whether the route and the side trails all keep out of a clearing.
fn CornerSearch.misses_lines(self, clearing: Clearing) -> Bool {
  // A route that's only one point has no segment to keep the legend off it.
  if clearing.touches(@start) { return false }

  // An upright box around a turned legend could hold thousands of segments that miss the legend.
  corners = clearing.padded.corners().map(corner => clearing.frame.to_ground(corner))
  area = TurnedBox.around(corners, clearing.axis, @network.rounding.tolerance())
  not @network.any_segment(area, (from, to) => {
    crosses(clearing.padded, clearing.to_paper(from), clearing.to_paper(to))
  })
}

// A segment misses a box only if it's off to one side, or the whole box is to one side of its line.
fn crosses(box: Bounds, from: Point, to: Point) -> Bool {
  if not box.meets(Bounds.at(from).including(to)) { return false }
  if from == to { return true }
  heading = (to - from) / distance_between(from, to)
  half_width = heading.perpendicular().abs().dot(box.span()) / 2.0
  heading.cross(box.center() - from).abs() <= half_width
}

// Whether each landmark on the page is more than the margin away from the legend.
pub spec fn hides_no_landmark(legend: Legend, frame: Frame, options: Options) -> Bool {
  every landmark in options.landmarks {
    not is_crowded(frame.to_paper(landmark.at), legend, frame.size, options.margin)
  }
}

spec fn is_crowded(paper: Point, legend: Legend, page: Dimensions, margin: F64) -> Bool {
  (0.0 <= paper.x <= page.width and 0.0 <= paper.y <= page.height)
    and legend.at.x - margin <= paper.x <= legend.at.x + legend.size.width + margin
    and legend.at.y - margin <= paper.y <= legend.at.y + legend.size.height + margin
}
