// Proves that pages which pass the audit show every place on the caller's path and side trails,
// with its margin.
import ./audit {
  as_carried, has_margin, holds_bends, is_audited, is_gapless, is_inside, is_side_trail_audited,
  is_sound, only_page, pages_of,
}
import ./convexity { Paper, Place, Segment, between, is_within }
import ./error_bounds { is_moderate }
import ./frame { Frame }
import ./geometry { Point, distance_between, point }
import ./line { Line }
import ./network { Network, runs_through }
import ./options { Options, is_valid, room_of }
import ./page { Page }
import ./placement { is_as_asked }
import ./route { Route, is_step_at, rises_from_zero, stands_for }

// Whether every place on every segment of the path is on some page, with its margin. The first
// point counts as a segment too, since it may be the only one.
pub spec fn shows_all(pages: [Page], path: [Point], options: Options) -> Bool {
  every index in 0..path.size {
    every fraction: F64 {
      if 0.0 <= fraction <= 1.0 {
        is_shown(pages, between(path[max(index - 1, 0)], path[index], fraction), options)
      }
    }
  }
}

// Whether all of each side trail, with its bridges, is on its own pages or on a page that carries
// it.
pub spec fn shows_side_trails(pages: [Page], network: Network, options: Options) -> Bool {
  network.branches.size == options.side_trails.size and every index, branch in network.branches {
    runs_through(branch.path, options.side_trails[index].points)
      and shows_side_trail(pages, index, branch.path, options)
  }
}

spec fn shows_side_trail(pages: [Page], index: Int, path: [Point], options: Options) -> Bool {
  shows_all(pages_of(pages, index), path, options) or any sheet in pages {
    sheet.carries.has(index) and shows_all([sheet], path, options)
  }
}

spec fn is_shown(pages: [Page], spot: Point, options: Options) -> Bool {
  any sheet in pages { has_margin(sheet.frame, spot, options) }
}

// The prover can't follow rounding for the largest and smallest sizes that are planned.
pub spec fn has_ordinary_units(options: Options) -> Bool {
  1e-12 <= options.scale <= 1e12
    and 1e-12 <= options.page.width <= 1e12
    and 1e-12 <= options.page.height <= 1e12
}

pub proof fn audited_pages_show_all(line: Line, path: [Point], pages: [Page]) {
  require is_valid(path, line.options), has_ordinary_units(line.options)
  require line.route.follows(path), line.measures(path), is_audited(line, pages)
  require every sheet in pages { is_as_asked(sheet.frame, line.options) }

  claim shows_all(pages, path, line.options)

  line_is_precise(line, path)
  prove every index in 0..path.size {
    every fraction: F64 {
      if 0.0 <= fraction <= 1.0 {
        is_shown(pages, between(path[max(index - 1, 0)], path[index], fraction), line.options)
      }
    }
  } by {
    if 0.0 <= fraction <= 1.0 {
      step_is_shown(line, pages, path[max(index - 1, 0)], path[index], fraction)
    }
  }
}

pub proof fn audited_side_trails_are_shown(
  network: Network,
  path: [Point],
  options: Options,
  pages: [Page],
) {
  require is_valid(path, options), has_ordinary_units(options)
  require network.is_for(options), network.main.measures(path)
  require every sheet in pages { is_as_asked(sheet.frame, options) }
  require every index in 0..network.branches.size { is_side_trail_audited(network, pages, index) }

  claim shows_side_trails(pages, network, options)

  prove every index in 0..network.branches.size {
    shows_side_trail(pages, index, network.branches[index].path, options)
  } by {
    side_trail_is_shown(network, path, options, pages, index)
  }
}

// A page that carries a side trail counts as that trail's only page.
proof fn side_trail_is_shown(
  network: Network,
  path: [Point],
  options: Options,
  pages: [Page],
  index: Int,
) {
  require is_valid(path, options), has_ordinary_units(options)
  require network.is_for(options), network.main.measures(path)
  require every sheet in pages { is_as_asked(sheet.frame, options) }
  require 0 <= index < network.branches.size, is_side_trail_audited(network, pages, index)

  claim shows_side_trail(pages, index, network.branches[index].path, options)

  branch = network.branches[index]
  if pages.first_where(sheet => sheet.carries.has(index)) is some(carrier) {
    whole = only_page(branch.line, carrier.frame)
    audited_pages_show_all(as_carried(branch.line, network.main), branch.path, [whole])
    same_frame_shows_same(whole, carrier, branch.path, options)
  } else {
    audited_pages_show_all(branch.line, branch.path, pages_of(pages, index))
  }
}

proof fn same_frame_shows_same(sheet: Page, other: Page, path: [Point], options: Options) {
  require identical(sheet.frame, other.frame), shows_all([sheet], path, options)

  claim shows_all([other], path, options)
}

spec fn paper_of(line: Line) -> Paper {
  Options { scale, page, margin, .. } = line.options
  Paper {
    scale,
    shorter: min(page.width, page.height),
    margin,
    tolerance: line.rounding.tolerance() / scale,
    extent: line.rounding.extent,
  }
}

spec fn is_precise(line: Line) -> Bool {
  paper = paper_of(line)
  paper.is_precise()
    and paper.has_side(line.options.page.width)
    and paper.has_side(line.options.page.height)
    and rises_from_zero(line.route.distances)
    and line.route.length() <= line.rounding.extent
    and line.options.overlap >= 0.0
    and every spot in line.route.points { is_within(spot, line.rounding.extent) }
}

proof fn line_is_precise(line: Line, path: [Point]) {
  require is_valid(path, line.options), has_ordinary_units(line.options)
  require line.route.follows(path), line.measures(path)

  claim is_precise(line)

  Options { scale, page, margin, .. } = line.options
  shorter = min(page.width, page.height)
  longer = max(page.width, page.height)
  error_bounds.half_is_less(margin, shorter)
  room_is_least_on_shorter_side(line.options)
  error_bounds.tolerance_is_small(shorter, longer, margin, scale, line.rounding.extent)
}

proof fn room_is_least_on_shorter_side(options: Options) {
  require has_ordinary_units(options),
    0.0 <= options.margin * 2.0 < min(options.page.width, options.page.height)

  spec shorter = min(options.page.width, options.page.height)
  spec room = room_of(options)
  claim min(room.x, room.y) * 1e-6 <= (shorter - options.margin * 2.0) * options.scale * 1e-6
}

spec fn is_checked(line: Line, pages: [Page]) -> Bool {
  is_precise(line)
    and is_audited(line, pages)
    and every sheet in pages { is_as_asked(sheet.frame, line.options) }
}

// A step of the path is a segment of the route, or one of its points, to within rounding.
proof fn step_is_shown(line: Line, pages: [Page], from: Point, to: Point, fraction: F64) {
  require is_checked(line, pages), route.has_step(line.route.points, line.route.distances, from, to)
  require is_within(from, line.rounding.extent),
    is_within(to, line.rounding.extent),
    0.0 <= fraction <= 1.0

  claim is_shown(pages, between(from, to, fraction), line.options)

  Route { points, distances } = line.route
  spot = between(from, to, fraction)
  if range_list(0, points.size).first_where(at => is_step_at(points, distances, at, from, to))
      is some(at) {
    stand_in_is_near(points[at], distances[at], from, line.rounding.extent)
    if stands_for(points[at], distances[at], to) {
      stand_in_is_near(points[at], distances[at], to, line.rounding.extent)
      convexity.has_places_of_twin(
        Segment { from: points[at], to: points[at], extent: line.rounding.extent },
        from,
        to,
        fraction,
      )
      bend_is_shown(line, pages, at, Place { spot, fraction })
    } else {
      // The caller's place is as good as one on the route's own segment.
      convexity.has_places_of_twin(segment_to(line, at + 1), from, to, fraction)
      segment_is_shown(line, pages, at + 1, Place { spot, fraction })
    }
  }
}

proof fn stand_in_is_near(kept: Point, so_far: F64, given: Point, extent: F64) {
  require is_moderate(extent), is_within(kept, extent), is_within(given, extent)
  require 0.0 <= so_far <= extent, stands_for(kept, so_far, given)

  claim is_within(given - kept, extent * 3e-16)

  if not identical(kept, given) {
    error_bounds.lost_step_is_short(so_far, distance_between(kept, given), extent)
  }
}

spec fn segment_to(line: Line, index: Int) -> Segment {
  require 1 <= index < line.route.points.size

  Segment {
    from: line.route.points[index - 1],
    to: line.route.points[index],
    extent: line.rounding.extent,
  }
}

// Returns how far along the segment that ends at `index` a distance is, from 0 to 1.
spec fn fraction_at(distances: [F64], index: Int, distance: F64) -> F64 {
  require 1 <= index < distances.size

  if distance < distances[index - 1] { return 0.0 }
  if distance >= distances[index] { return 1.0 }
  (distance - distances[index - 1]) / (distances[index] - distances[index - 1])
}

// The place is on the last page that starts no later than it.
proof fn segment_is_shown(line: Line, pages: [Page], index: Int, place: Place) {
  require is_checked(line, pages), 1 <= index < line.route.points.size
  require segment_to(line, index).has(place.spot, place.fraction)

  claim is_shown(pages, place.spot, line.options)

  distances = line.route.distances
  error_bounds.fractions_rise(distances[0], pages[0].start, pages[0].start, distances[1])
  prove starts_by(distances, pages[0].start, index, place.fraction)
  if pages.find_last_where(sheet => starts_by(distances, sheet.start, index, place.fraction))
      is some(at) {
    if at + 1 < pages.size {
      error_bounds.overlap_leaves_no_gap(pages[at].end, pages[at + 1].start, line.options.overlap)
      no_place_falls_between(distances, pages[at + 1].start, pages[at].end, index, place.fraction)
    }

    page_shows(line, pages[at], index, place)
  }
}

spec fn starts_by(distances: [F64], start: F64, index: Int, fraction: F64) -> Bool {
  1 <= index < distances.size
    and start < distances[index]
    and fraction_at(distances, index, start) <= fraction
}

spec fn reaches(distances: [F64], end: F64, index: Int, fraction: F64) -> Bool {
  1 <= index < distances.size
    and end >= distances[index - 1]
    and fraction <= fraction_at(distances, index, end)
}

proof fn no_place_falls_between(distances: [F64], start: F64, end: F64, index: Int, fraction: F64) {
  require 1 <= index < distances.size, 0.0 <= distances[index - 1] < distances[index] <= 1e35
  require start <= end, 0.0 <= fraction <= 1.0

  claim starts_by(distances, start, index, fraction) or reaches(distances, end, index, fraction)

  if distances[index - 1] <= start and end < distances[index] {
    error_bounds.fractions_rise(distances[index - 1], start, end, distances[index])
  }
}

proof fn page_shows(line: Line, sheet: Page, index: Int, place: Place) {
  require is_precise(line), 1 <= index < line.route.points.size
  require is_as_asked(sheet.frame, line.options),
    is_sound(line, sheet.frame),
    holds_bends(line, sheet)
  require segment_to(line, index).has(place.spot, place.fraction)
  require starts_by(line.route.distances, sheet.start, index, place.fraction)
  require reaches(line.route.distances, sheet.end, index, place.fraction)

  claim has_margin(sheet.frame, place.spot, line.options)

  nearest_is_on_segment(line, index, sheet.start)
  nearest_is_on_segment(line, index, sheet.end)
  frame_is_convex(
    line,
    sheet.frame,
    segment_to(line, index),
    nearest(line, index, sheet.start),
    place,
    nearest(line, index, sheet.end),
  )
}

// Returns the place on a segment that's nearest to a distance along the route.
spec fn nearest(line: Line, index: Int, distance: F64) -> Place {
  require 1 <= index < line.route.points.size

  Route { points, distances } = line.route
  spot = if distance < distances[index - 1] {
    points[index - 1]
  } else if distance >= distances[index] {
    points[index]
  } else {
    line.route.point_at(distance)
  }

  Place { spot, fraction: fraction_at(distances, index, distance) }
}

proof fn nearest_is_on_segment(line: Line, index: Int, distance: F64) {
  require is_precise(line), 1 <= index < line.route.points.size, distance == distance

  spec place = nearest(line, index, distance)
  claim segment_to(line, index).has(place.spot, place.fraction)
  claim (line.route.index_after(distance) >= index) == (distance >= line.route.distances[index - 1])
  claim (line.route.index_after(distance) > index) == (distance >= line.route.distances[index])

  distances = line.route.distances
  if distances[index - 1] <= distance < distances[index] {
    error_bounds.fractions_rise(distances[index - 1], distance, distance, distances[index])
  }

  convexity.has_its_places(segment_to(line, index), place.fraction)
}

proof fn frame_is_convex(
  line: Line,
  frame: Frame,
  segment: Segment,
  first: Place,
  middle: Place,
  last: Place,
) {
  require is_precise(line), is_as_asked(frame, line.options), is_sound(line, frame)
  require segment.is_bounded(), identical(segment.extent, line.rounding.extent)
  require segment.has(first.spot, first.fraction),
    segment.has(middle.spot, middle.fraction),
    segment.has(last.spot, last.fraction)
  require first.fraction <= middle.fraction <= last.fraction
  require is_inside(line, frame.to_paper(first.spot)), is_inside(line, frame.to_paper(last.spot))

  claim has_margin(frame, middle.spot, line.options)

  convexity.components_are_within(frame.axis(), 1.0)
  size = point(line.options.page.width, line.options.page.height)
  convexity.page_is_convex(
    paper_of(line),
    size,
    frame.axis(),
    frame.center,
    segment,
    first,
    middle,
    last,
  )
}

// A point of the route starts a segment, or else it's where the last page ends.
proof fn bend_is_shown(line: Line, pages: [Page], index: Int, place: Place) {
  require is_checked(line, pages), 0 <= index < line.route.points.size

  spec bend = line.route.points[index]
  spec dot = Segment { from: bend, to: bend, extent: line.rounding.extent }

  require dot.has(place.spot, place.fraction)

  claim is_shown(pages, place.spot, line.options)

  if index + 1 < line.route.points.size {
    convexity.has_places_at_start(segment_to(line, index + 1), place)
    segment_is_shown(line, pages, index + 1, Place { ..place, fraction: 0.0 })
  } else {
    convexity.has_its_places(dot, 0.0)
    frame_is_convex(
      line,
      pages[pages.size - 1].frame,
      dot,
      Place { spot: bend, fraction: 0.0 },
      place,
      Place { spot: bend, fraction: 1.0 },
    )
  }
}
