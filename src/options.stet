// What a caller asks for, and why it may be refused.
import ./geometry { Dimensions, Point, point }

// Lengths on the page are in paper units, such as millimeters. Lengths along the path are in ground
// units, which are the path's own.
pub data Options {
  // Ground units for each paper unit. For 1:25,000, with meters and millimeters, it's 25.
  scale: F64,
  // The area that's printed, in paper units.
  page: Dimensions,
  // The least space between the line and the page's edge, in paper units.
  margin: F64 = 0.0,
  // The least length of path that a page shares with the next, in ground units.
  overlap: F64 = 0.0,
  // The turns that a page may take, in degrees counterclockwise, with the most wanted first.
  rotations: List<F64> = [0.0],
  landmarks: List<Landmark> = [],
  // The size of the legend to find a corner for on each page, in paper units.
  legend: Dimensions? = none,
  // Set this if the input isn't trusted, since two points can ask for millions of pages.
  max_pages: Int? = none,
  side_trails: List<SideTrail> = [],
  // Whether to turn each page that reads right to left, or down the page, half a turn. A page only
  // turns if `rotations` has the one that it needs.
  read_forward: Bool = false,
}

// A spur or an alternative. It leaves the main route at the place that's nearest to its first
// point, and any gap is bridged by a straight line, so one point is enough for a hut.
pub data SideTrail {
  points: List<Point>,
  // Whether it goes on from its last point to the nearest place on the main route.
  rejoins: Bool = false,
}

// A point of interest, which needn't be on the path.
pub data Landmark {
  at: Point,
  // How far joins should stay from it in a straight line, in ground units.
  clearance: F64,
}

pub type Problem =
  | empty_path
  // This has the point's index in the path.
  | bad_point(Int)
  | bad_scale
  | bad_page
  | bad_margin
  | bad_overlap
  | bad_rotations
  // This has the landmark's index.
  | bad_landmark(Int)
  | bad_legend
  | beyond_precision
  // The page that starts at this distance can't hold more than the overlap.
  | overlap_too_long(F64)
  // This has `max_pages`.
  | too_many_pages(Int)
  // These three have the side trail's index.
  | bad_side_trail(Int)
  | side_trail_without_length(Int)
  // The side trail's own page that starts at this distance can't hold more than the overlap.
  | side_trail_overlap_too_long(Int, F64)

pub Problem is Shown {
  fn text(self) -> Text {
    match self {
      :empty_path => "the path has no points"
      :bad_point(index) => "point {index} of the path isn't finite"
      :bad_scale => "the scale must be finite and above 0"
      :bad_page => "the page's width and height must be finite and above 0"
      :bad_margin => "the margin must be at least 0, and under half of the page's shorter side"
      :bad_overlap => "the overlap must be finite and at least 0"
      :bad_rotations => "there must be at least one rotation, and each must be finite"
      :bad_landmark(index) => "landmark {index} must be finite, with a clearance of at least 0"
      :bad_legend => "the legend's width and height must be above 0, and fit on the page"
      :beyond_precision => "floats can't place a page of this size accurately on this path"
      :overlap_too_long(start) => "the page that starts at {start} holds no more than the overlap"
      :too_many_pages(limit) => "the path needs more pages than max_pages, which is {limit}"
      :bad_side_trail(index) => "side trail {index} must have at least one point, all finite"
      :side_trail_without_length(index) => "side trail {index} is only a point on the main route"
      :side_trail_overlap_too_long(index, start) =>
        "the page of side trail {index} that starts at {start} holds no more than the overlap"
    }
  }
}

// Returns the size of the page less its margins, in ground units.
pub fn room_of(options: Options) -> Point {
  margins = point(options.margin, options.margin) * 2.0
  (point(options.page.width, options.page.height) - margins) * options.scale
}

pub fn check_input(path: [Point], options: Options) fails Problem {
  claim succeeds == is_valid(path, options)

  if path.is_empty() { fail :empty_path }
  if path.find_where(spot => not spot.is_finite()) is some(index) { fail :bad_point(index) }
  if not is_positive(options.scale) { fail :bad_scale }
  page = options.page
  if not (is_positive(page.width) and is_positive(page.height)) { fail :bad_page }
  if not (options.margin >= 0.0 and options.margin * 2.0 < min(page.width, page.height)) {
    fail :bad_margin
  }

  if not is_length(options.overlap) { fail :bad_overlap }
  if options.rotations.is_empty() or not options.rotations.all(turn => turn.is_finite()) {
    fail :bad_rotations
  }

  for index, landmark in options.landmarks {
    if not (landmark.at.is_finite() and is_length(landmark.clearance)) { fail :bad_landmark(index) }
  }

  if options.legend is some(size) {
    if not (0.0 < size.width <= page.width and 0.0 < size.height <= page.height) {
      fail :bad_legend
    }
  }

  for index, trail in options.side_trails {
    if trail.points.is_empty() or not trail.points.all(spot => spot.is_finite()) {
      fail :bad_side_trail(index)
    }
  }
}

fn is_positive(number: F64) -> Bool { number.is_finite() and number > 0.0 }

fn is_length(number: F64) -> Bool { number.is_finite() and number >= 0.0 }

pub spec fn is_valid(path: [Point], options: Options) -> Bool {
  Dimensions { width, height } = options.page
  infinity = F64.infinity()
  (path.size >= 1 and every spot in path { spot.is_finite() })
    and (0.0 < options.scale < infinity and 0.0 < width < infinity and 0.0 < height < infinity)
    and (options.margin >= 0.0 and options.margin * 2.0 < width and options.margin * 2.0 < height)
    and 0.0 <= options.overlap < infinity
    and (options.rotations.size >= 1 and every turn in options.rotations { turn.is_finite() })
    and (every landmark in options.landmarks {
      landmark.at.is_finite() and 0.0 <= landmark.clearance < infinity
    })
    and (every trail in options.side_trails {
      trail.points.size >= 1 and every spot in trail.points { spot.is_finite() }
    })
    and if options.legend is some(size) {
      0.0 < size.width <= width and 0.0 < size.height <= height
    }
}

// Whether a problem is with what a valid request would take, and not with one of its inputs.
pub spec fn is_limit(problem: Problem) -> Bool {
  problem is :beyond_precision | :overlap_too_long(_) | :too_many_pages(_)
}

// Whether a problem is one that a side trail can only be seen to have once it's bridged.
pub spec fn is_about_bridged_trail(problem: Problem, options: Options) -> Bool {
  match problem {
    :side_trail_without_length(index) | :side_trail_overlap_too_long(index, _) =>
      0 <= index < options.side_trails.size
    else => false
  }
}
