// A slow, plain search for a legend's corner, which shares no code with the package.
import routepages { Corner, Frame, Options, Point }

import ./model

// Where a page may lie between its two limits, along each of its axes.
const positions = [0.0, 0.25, 0.5, 0.75, 1.0]

// Whether some page that holds a stretch has a corner for the legend, with a little to spare.
pub fn has_corner(path: [Point], options: Options, start: F64, end: F64) -> Bool {
  has_corner_beside(model.piece_of(path, start, end), path, options)
}

// The same, for a page that holds any points.
pub fn has_corner_beside(held: [Point], path: [Point], options: Options) -> Bool {
  size = options.legend else return false
  trails = options.side_trails.map(trail => model.bridged(path, trail)) + [copy path]
  page = Point { x: options.page.width, y: options.page.height } * options.scale
  margin = Point { x: options.margin, y: options.margin } * options.scale
  needed = (Point { x: size.width, y: size.height } * options.scale + margin).min(page)
  for rotation in options.rotations {
    // The ground is turned so that the page is upright.
    back = Point { x: rotation.to_radians().cos(), y: -rotation.to_radians().sin() }
    lines = trails.map(line => line.map(spot => (spot - path[0]).rotate(back)))
    spots = options.landmarks.map(landmark => (landmark.at - path[0]).rotate(back))
    piece = held.map(spot => (spot - path[0]).rotate(back))
    for origin in origins_for(piece, page, margin) {
      for x in [0.0, page.x - needed.x] {
        for y in [0.0, page.y - needed.y] {
          low = origin + Point { x, y }
          if lines.all(line => is_empty(low, low + needed, line, spots)) { return true }
        }
      }
    }
  }

  false
}

// Whether a finished page has room for the legend in a corner, with `spare` more on the ground.
pub fn is_clear(frame: Frame, corner: Corner, path: [Point], options: Options, spare: F64) -> Bool {
  size = options.legend else return false
  page = Point { x: options.page.width, y: options.page.height } * options.scale
  reach = Point { x: size.width + options.margin, y: size.height + options.margin } * options.scale
  needed = reach.min(page)
  low = Point {
    x: if corner.name.ends_with("right") { page.x - needed.x } else { 0.0 },
    y: if corner.name.starts_with("top") { page.y - needed.y } else { 0.0 },
  }

  padding = Point { x: spare, y: spare }
  spots = options.landmarks.map(landmark => frame.to_paper(landmark.at) * options.scale)
  trails = options.side_trails.map(trail => model.bridged(path, trail)) + [copy path]
  trails.all(trail => {
    line = trail.map(spot => frame.to_paper(spot) * options.scale)
    is_empty(low - padding, low + needed + padding, line, spots)
  })
}

// Whether joins that are clear of the landmarks can cut a stretch into any number of pages that
// each have a corner. It tries them at each eighth.
pub fn can_split(path: [Point], options: Options, start: F64, end: F64) -> Bool {
  // These are the places where a page can start, with a corner on every page before it.
  var starts: List<F64> = [start]
  for eighths in 1..8 {
    next = start + (end - start - options.overlap) * F64(eighths) / 8.0
    join = model.place_at(path, next + options.overlap / 2.0)
    if next < start + 1e-3 or model.is_crowded(options, join) { continue }
    if starts.any(from => has_corner(path, options, from, next + options.overlap)) {
      starts.push(next)
    }
  }

  starts.any(from => has_corner(path, options, from, end))
}

// Returns places for the bottom left corner of an upright page that holds `piece`.
fn origins_for(piece: [Point], page: Point, margin: Point) -> List<Point> {
  var least = piece[0] + margin - page, most = piece[0] - margin
  for spot in piece {
    least = least.max(spot + margin - page)
    most = most.min(spot - margin)
  }

  if least.x > most.x or least.y > most.y { return [] }
  positions.flat_map(x => positions.map(y => least + (most - least) * Point { x, y }))
}

fn is_empty(low: Point, high: Point, line: [Point], spots: [Point]) -> Bool {
  for index, spot in line {
    if touches(low, high, line[max(index - 1, 0)], spot) { return false }
  }

  not spots.any(spot => touches(low, high, spot, spot))
}

// Cuts a segment down to a box that's a little larger, one axis at a time, and says if any is left.
fn touches(low: Point, high: Point, from: Point, to: Point) -> Bool {
  var enters = 0.0, leaves = 1.0
  for axis in 0..2 {
    near = (low - from).component(axis) - 1e-6
    far = (high - from).component(axis) + 1e-6
    step = (to - from).component(axis)
    if step == 0.0 {
      if near > 0.0 or far < 0.0 { return false }
    } else {
      enters = max(enters, min(near / step, far / step))
      leaves = min(leaves, max(near / step, far / step))
    }
  }

  enters <= leaves
}
