// The main route or a side trail, from a request that has been checked, with what every later step
// needs to know about it.
import ./box_tree { BoxTree }
import ./geometry { Bounds, Point, distance_between }
import ./landmark_index { LandmarkIndex }
import ./options { Landmark, Options, Problem, check_input, is_valid, room_of }
import ./rounding { Rounding }
import ./route { Route }

pub type Line {
  pub readonly route: Route,
  // Has a box around each of the route's segments.
  pub readonly segments: BoxTree,
  // All of a request's lines share these two.
  pub readonly options: Frozen<Options>,
  pub readonly landmarks: Frozen<LandmarkIndex>,
  // The page less its margins, in ground units.
  pub readonly room: Point,
  pub readonly rounding: Rounding,
}
  claim @landmarks.has_all(@options.landmarks)

pub fn Line.new(path: [Point], options: Options) -> Line fails Problem {
  claim if succeeds { identical(result.options.value, options) }
  claim if is_valid(path, options) { succeeds or fails :beyond_precision } else { fails }
  claim if succeeds { result.route.follows(path) and result.measures(path) }

  check_input(path, options)
  room = room_of(options)
  landmarks = LandmarkIndex.new(options.landmarks, min(room.x, room.y) / 8.0)
  measure(path, Frozen.of(options), Frozen.of(landmarks))
}

// Returns another line of the same request.
pub fn Line.sibling(self, path: [Point]) -> Line fails Problem {
  measure(path, @options, @landmarks)
}

fn measure(path: [Point], options: Frozen<Options>, landmarks: Frozen<LandmarkIndex>) -> Line
    fails Problem {
  require not path.is_empty(), path.all(spot => spot.is_finite())
  proved require landmarks.has_all(options.landmarks)

  claim if succeeds { identical(result.options, options) }
  claim succeeds or fails :beyond_precision
  claim if succeeds { result.route.follows(path) and result.measures(path) }

  route = Route.new(path)
  room = room_of(options.value)
  var largest = max(route.length(), max(options.page.width, options.page.height) * options.scale)
  spec least = largest
  for index, spot in path {
    invariant if least == least { least <= largest } else { largest != largest }
    invariant if least == least {
      every done in 0..index {
        path[done].x.abs() <= largest and path[done].y.abs() <= largest
      }
    }

    largest = max(largest, spot.max_abs_component())
  }

  rounding = Rounding.new(largest, route.length(), room)

  // Beyond these, a sum could overflow, or rounding could take a visible part of the margin.
  is_in_range = [largest, options.page.width, options.page.height].all(n => 1e-150 < n < 1e150)
  if not (is_in_range and rounding.tolerance() <= min(room.x, room.y) * 1e-6) {
    fail :beyond_precision
  }

  segments = BoxTree.new(route.segment_boxes())
  Line { route, segments, options, landmarks, room, rounding }
}

pub fn Line.with_rounding(self, rounding: Rounding) -> Line { Line { ..self, rounding } }

// Returns the landmarks whose clearance could reach this line, in the request's order.
pub fn Line.landmarks_along(self) -> List<Landmark> {
  @landmarks.near(Bounds.around(@route.points)).map(entry => entry.landmark)
}

// Returns the way that the line runs around a mark, as a unit vector. If it gets no further than
// `tolerance` there, that's the way of the mark's own segment.
pub fn Line.heading_around(self, distance: F64, tolerance: F64) -> Point {
  each_way = min(@room.x, @room.y) / 40.0
  (from, to) = (@route.point_at(distance - each_way), @route.point_at(distance + each_way))
  gap = distance_between(from, to)
  if gap > tolerance { (to - from) / gap } else { @route.heading_at(distance) }
}

// Whether the extent bounds all that it should, and the tolerance is a tiny part of the page.
pub spec fn Line.measures(self, path: [Point]) -> Bool {
  (every spot in path {
    spot.x.abs() <= @rounding.extent and spot.y.abs() <= @rounding.extent
  })
    and @route.length() <= @rounding.extent
    and max(@options.page.width, @options.page.height) * @options.scale <= @rounding.extent
    and identical(@rounding.tolerance(), @rounding.extent * 4e-15 * 8.0)
    and @rounding.tolerance() <= min(room_of(@options).x, room_of(@options).y) * 1e-6
}
