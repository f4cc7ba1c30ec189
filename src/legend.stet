// Finds a corner of a page where a legend hides nothing.
import ./frame { Frame }
import ./geometry { Bounds, Dimensions, Point, distance_between, point }
import ./job { Job }

// They're tried in this order, so that the legend is in the same place on most pages.
pub table Corner | is_right: Bool | is_top: Bool {
  bottom_right   | true           | false
  bottom_left    | false          | false
  top_right      | true           | true
  top_left       | false          | true
}

pub data Legend {
  corner: Corner,
  // The legend's own bottom left corner, on the paper.
  at: Point,
  size: Dimensions,
}

// Returns a legend in a corner that's a margin away from each of `spots`, and from all of the route
// that crosses the page, even what belongs to other pages.
pub fn clear_legend(job: Job, frame: Frame, size: Dimensions, spots: [Point]) -> Legend? {
  margin = job.options.margin
  with_margin = Dimensions { width: size.width + margin, height: size.height + margin }
  corner = try Corner.all.first_where(candidate => {
    is_clear(job, frame, box_in(candidate, frame.size, with_margin), spots)
  })

  Legend { corner, at: box_in(corner, frame.size, size).low, size }
}

fn box_in(corner: Corner, page: Dimensions, size: Dimensions) -> Bounds {
  x = if corner.is_right { page.width - size.width } else { 0.0 }
  y = if corner.is_top { page.height - size.height } else { 0.0 }
  Bounds { low: point(x, y), high: point(x + size.width, y + size.height) }
}

// `box` is on the paper.
fn is_clear(job: Job, frame: Frame, box: Bounds, spots: [Point]) -> Bool {
  if spots.any(spot => box.meets(Bounds.at(frame.to_paper(spot)))) { return false }
  on_ground = Bounds.at(frame.to_ground(box.low))
    .including(frame.to_ground(box.high))
    .including(frame.to_ground(point(box.low.x, box.high.y)))
    .including(frame.to_ground(point(box.high.x, box.low.y)))

  points = job.route.points
  not job.segments.near(on_ground).any(index => {
    crosses(box, frame.to_paper(points[index - 1]), frame.to_paper(points[index]))
  })
}

// A segment misses a box only if it's off to one side, or the whole box is to one side of its line.
fn crosses(box: Bounds, from: Point, to: Point) -> Bool {
  if not box.meets(Bounds.at(from).including(to)) { return false }
  if from == to { return true }
  heading = (to - from) / distance_between(from, to)
  half_width = heading.perpendicular().abs().dot(box.span()) / 2.0
  heading.cross(box.center() - from).abs() <= half_width
}
