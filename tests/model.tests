// Slow, plain geometry that shares no code with the package.
import routepages { Frame, Options, Page, Point, SideTrail }

pub fn length_of(path: [Point]) -> F64 {
  var length = 0.0
  for index in 1..path.size { length += (path[index] - path[index - 1]).length() }
  length
}

pub fn place_at(path: [Point], distance: F64) -> Point {
  var left = distance
  for index in 1..path.size {
    step = path[index] - path[index - 1]
    if left < step.length() { return path[index - 1] + step * (left / step.length()) }
    left -= step.length()
  }

  path[path.size - 1]
}

// Whether an arrow at `distance` shows the way that its line runs, over a fortieth of the room's
// shorter side each way. If that gets nowhere, it has to follow a segment that it's on.
pub fn is_right_heading(line: [Point], options: Options, distance: F64, heading: Point) -> Bool {
  shorter = min(options.page.width, options.page.height) - 2.0 * options.margin
  each_way = shorter * options.scale / 40.0
  run = place_at(line, distance + each_way) - place_at(line, max(distance - each_way, 0.0))
  is_along_run = run.length() > 1e-9 and (heading * run.length() - run).length() < 1e-7
  is_along_segment = headings_at(line, distance).any(own => (heading - own).length() < 1e-6)
  heading.length().is_near(1.0, 1e-9)
    and (is_along_run or (run.length() < 1e-5 and is_along_segment))
}

// Returns the direction of each segment that a place is on, or within rounding of.
fn headings_at(path: [Point], distance: F64) -> List<Point> {
  var headings = List<Point>(), start = 0.0
  for index in 1..path.size {
    step = path[index] - path[index - 1]
    end = start + step.length()
    if start < end and start - 1e-6 <= distance <= end + 1e-6 {
      headings.push(step / step.length())
    }

    start = end
  }

  headings
}

pub fn heading_on_ground(frame: Frame, heading: Point) -> Point {
  turn = frame.rotation.to_radians()
  heading.rotate(Point { x: turn.cos(), y: turn.sin() })
}

// Returns the ends of a stretch, and the bends between them.
pub fn piece_of(path: [Point], start: F64, end: F64) -> List<Point> {
  var piece: List<Point> = [place_at(path, start), place_at(path, end)], distance = 0.0
  for index in 1..path.size {
    distance += (path[index] - path[index - 1]).length()
    if start < distance < end { piece.push(path[index]) }
  }

  piece
}

// Returns the start and the end of a page between two joins, at the overlap that was asked for. A
// line's first page has no join to come `from`, and its last runs on to the line's `length`.
pub fn least_stretch(from: F64?, to: F64?, length: F64, options: Options) -> (F64, F64) {
  half = options.overlap / 2.0
  (from.map(join => join - half) else 0.0, to.map(join => join + half) else length)
}

// Does the same for a finished page, at the joins that it has.
pub fn least_stretch_of(page: Page, options: Options) -> (F64, F64) {
  least_stretch(page.previous?.distance, page.next?.distance, page.end, options)
}

// Returns how far a place is inside the nearest edge of a page, in ground units.
pub fn depth_inside(frame: Frame, spot: Point) -> F64 {
  corners = frame.corners()
  var depth = F64.infinity()
  for index, corner in corners {
    edge = corners[(index + 1) % 4] - corner
    depth = min(depth, edge.cross(spot - corner) / edge.length())
  }

  depth
}

fn extent(piece: [Point], degrees: F64) -> F64 {
  axis = Point { x: degrees.to_radians().cos(), y: degrees.to_radians().sin() }
  var low = 0.0, high = 0.0
  for spot in piece {
    low = min(low, axis.dot(spot - piece[0]))
    high = max(high, axis.dot(spot - piece[0]))
  }

  high - low
}

// Whether one page can hold a stretch. A negative `slack` asks for room to spare.
pub fn fits(path: [Point], options: Options, start: F64, end: F64, slack: F64) -> Bool {
  holds(piece_of(path, start, end), options, slack)
}

pub fn holds(piece: [Point], options: Options, slack: F64) -> Bool {
  width = (options.page.width - 2.0 * options.margin) * options.scale + slack
  height = (options.page.height - 2.0 * options.margin) * options.scale + slack
  options.rotations.any(
    turn => extent(piece, turn) <= width and extent(piece, turn + 90.0) <= height
  )
}

// Returns how far a page that starts at `start` can go, by bisection.
pub fn reach(path: [Point], options: Options, start: F64, slack: F64) -> F64 {
  var low = start, high = length_of(path)
  if fits(path, options, start, high, slack) { return high }
  for _ in 0..40 {
    middle = (low + high) / 2.0
    if fits(path, options, start, middle, slack) { low = middle } else { high = middle }
  }

  low
}

// Returns options for each page that allow just the rotation that it took.
pub fn as_turned(pages: [Page], options: Options) -> List<Options> {
  pages.map(page => Options { ..options, rotations: [page.frame.rotation] })
}

// Whether these pages can cover the path, each with its own options.
pub fn can_cover(path: [Point], pages: [Options], slack: F64) -> Bool {
  var start = 0.0
  for options in pages {
    end = reach(path, options, start, slack)
    if end == length_of(path) { return true }
    start = max(end - options.overlap, start)
  }

  false
}

// Returns the joins between these pages, if each goes as far as its own options let it.
pub fn latest_joins(path: [Point], pages: [Options], slack: F64) -> List<F64> {
  var joins = List<F64>(), start = 0.0
  for options in pages[..pages.size - 1] {
    start = reach(path, options, start, slack) - options.overlap
    joins.push(start + options.overlap / 2.0)
  }

  joins
}

// Whether these pages can cover the path, each ending at a join that's clear of its own landmarks.
// It backs away from a landmark in small steps, so it can miss a way that only just works.
pub fn can_keep_clear(path: [Point], pages: [Options]) -> Bool {
  var start = 0.0
  for options in pages {
    end = reach(path, options, start, -1e-3)
    if end == length_of(path) { return true }
    var join = end - options.overlap / 2.0
    while is_crowded(options, place_at(path, join)) {
      join -= 0.25
      if join <= start + options.overlap / 2.0 { return false }
    }

    start = join - options.overlap / 2.0
  }

  false
}

pub fn is_crowded(options: Options, spot: Point) -> Bool {
  options.landmarks.any(landmark => (spot - landmark.at).length() < landmark.clearance + 1e-3)
}

// Returns the distance along the path of the earliest of the places that are nearest to `spot`.
pub fn nearest_to(path: [Point], spot: Point) -> F64 {
  var least = (spot - path[0]).length(), nearest = 0.0, passed = 0.0
  for index in 1..path.size {
    (step, offset) = (path[index] - path[index - 1], spot - path[index - 1])
    if step.length() == 0.0 { continue }
    fraction = (step.dot(offset) / step.length_squared()).clamp(0.0, 1.0)
    gap = (offset - step * fraction).length()

    // A segment that starts at the best place so far can only do as well or better.
    if gap < least - 1e-7 or nearest == passed {
      least = gap
      nearest = passed + step.length() * fraction
    }

    passed += step.length()
  }

  nearest
}

// Returns the distances along the path where a side trail leaves, and then rejoins if it does.
pub fn junctions_of(path: [Point], trail: SideTrail) -> List<F64> {
  var junctions: List<F64> = [nearest_to(path, trail.points[0])]
  if trail.rejoins {
    junctions.push(nearest_to(path, trail.points[trail.points.size - 1]))
  }

  junctions
}

pub fn bridged(path: [Point], trail: SideTrail) -> List<Point> {
  ends = junctions_of(path, trail).map(distance => place_at(path, distance))
  var line = copy trail.points
  if (ends[0] - line[0]).length() > 1e-7 { line.insert(0, ends[0]) }
  if trail.rejoins and (ends[1] - line[line.size - 1]).length() > 1e-7 { line.push(ends[1]) }
  line
}

// Whether a side trail has a gap so small that this model can't tell if it's only rounding.
pub fn has_doubtful_gap(path: [Point], trail: SideTrail) -> Bool {
  [trail.points[0], trail.points[trail.points.size - 1]].any(end => {
    1e-12 < (place_at(path, nearest_to(path, end)) - end).length() < 1e-6
  })
}

// Whether a page reads backward along its line, if differences up to `rounding` don't count.
pub fn is_backward(page: Page, line: [Point], rounding: F64) -> Bool {
  from = page.frame.to_paper(place_at(line, page.start)) * page.frame.scale
  to = page.frame.to_paper(place_at(line, page.end)) * page.frame.scale
  if (to.x - from.x).abs() + rounding >= (to.y - from.y).abs() {
    to.x < from.x - rounding
  } else {
    to.y < from.y - rounding
  }
}
