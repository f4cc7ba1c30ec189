// The main route with its side trails joined to it.
import ./box_tree { BoxTree }
import ./geometry { Bounds, Point, TurnedBox, distance_between }
import ./junction { Junction, junction_for }
import ./line { Line }
import ./options { Options, Problem, SideTrail, is_about_bridged_trail, is_limit, is_valid }
import ./rounding { Rounding }

// A side trail that has been joined to the main route.
pub data Branch {
  // The side trail's points, with the far end of each bridge.
  path: List<Point>,
  line: Line,
  leaves: Junction,
  rejoins: Junction?,
}

pub type Network {
  pub readonly main: Line,
  // These have the same indexes as the request's side trails.
  pub readonly branches: List<Branch>,
  // Those indexes in order of leaving, which is how the side trails are given pages.
  pub readonly order: List<Int>,
  // The coarsest of any line's.
  pub readonly rounding: Rounding,
  // Has a box around each side trail, at its position in `order`, which keeps neighbors together.
  boxes: BoxTree,
}

pub fn Network.new(path: [Point], options: Options) -> Network fails Problem {
  claim if succeeds { identical(result.main, Line.new(path, options)) }
  claim if succeeds { result.is_for(options) }
  claim if succeeds {
    result.main.route.follows(path) and result.main.measures(path)
  }

  claim if is_valid(path, options) {
    if fails problem {
      is_limit(problem) or is_about_bridged_trail(problem, options)
    }
  } else {
    fails
  }

  main = Line.new(path, options)
  var branches = List<Branch>()
  for index, trail in options.side_trails {
    invariant branches.size == index
    invariant every at, done in branches { done.is_for(options.side_trails[at], options) }

    branch = branch_for(main, trail)
    if branch.line.route.length() == 0.0 { fail :side_trail_without_length(index) }
    branches.push(branch)
  }

  merge_ties(edit branches, main.rounding.tolerance())
  order = List
    .filled_by(branches.size, index => index)
    .sorted_by(index => branches[index].leaves.distance)
  var rounding = main.rounding
  for branch in branches { rounding = rounding.coarsened_to(branch.line.rounding) }
  boxes = BoxTree.new(order.map(index => Bounds.around(branches[index].path)))
  Network { main, branches, order, rounding, boxes }
}

// A side trail's junctions were found with the main route's rounding, so its ends have that too.
pub fn Network.rounding_with_main(self, line: Line) -> Rounding {
  line.rounding.coarsened_to(@main.rounding)
}

// Whether any segment near `area`, of the main route or a side trail, passes a test of its two
// ends.
pub fn Network.any_segment(self, area: TurnedBox, passes: fn(Point, Point) -> Bool) -> Bool {
  any_segment_of(@main, area, passes)
    or @boxes.near(area)
      .any(position => any_segment_of(@branches[@order[position]].line, area, passes))
}

fn any_segment_of(line: Line, area: TurnedBox, passes: fn(Point, Point) -> Bool) -> Bool {
  points = line.route.points
  line.segments.near(area).any(segment => passes(points[segment], points[segment + 1]))
}

fn branch_for(main: Line, trail: SideTrail) -> Branch fails Problem {
  claim if succeeds { result.is_for(trail, main.options) }
  claim succeeds or fails :beyond_precision

  (first, last) = (trail.points[0], trail.points[trail.points.size - 1])
  leaves = junction_for(main, first)
  rejoins = if trail.rejoins { some(junction_for(main, last)) } else { none }
  var path = List<Point>()
  if needs_bridge(main, leaves, first) { path.push(leaves.at) }
  path.extend(trail.points)
  if rejoins is some(end) and needs_bridge(main, end, last) { path.push(end.at) }
  line = main.sibling(path)
  Branch { path, line, leaves, rejoins }
}

fn needs_bridge(main: Line, junction: Junction, spot: Point) -> Bool {
  distance_between(junction.at, spot) > main.rounding.tolerance()
}

// Gives one distance to junctions that only rounding keeps apart, so that it can't decide their
// order.
fn merge_ties(edit branches: List<Branch>, tolerance: F64) {
  claim branches.size == old branches.size
  claim every index, branch in branches {
    identical(branch.path, (old branches)[index].path)
      and identical(branch.line, (old branches)[index].line)
  }

  found = branches.map(branch => branch.leaves.distance)
    + branches.filter_map(branch => branch.rejoins?.distance)
  var distinct = List<F64>()
  for distance in found.sorted_by(distance => distance) {
    if distinct.last() is some(last) and distance - last <= tolerance { continue }
    distinct.push(distance)
  }

  for edit branch in branches {
    branch.leaves = moved_back(branch.leaves, distinct)
    branch.rejoins = branch.rejoins.map(junction => moved_back(junction, distinct))
  }
}

// Gives a junction the last of `distances` that isn't beyond its own.
fn moved_back(junction: Junction, distances: [F64]) -> Junction {
  after = distances.partition_point(distance => distance <= junction.distance)
  Junction { ..junction, distance: distances[after - 1] }
}

// Whether the network has a branch for each side trail, none is twice in `order`, and all of its
// lines have these options.
pub spec fn Network.is_for(self, options: Options) -> Bool {
  identical(@main.options.value, options)
    and @branches.size == options.side_trails.size
    and has_no_repeats(@order)
    and every index, branch in @branches { branch.is_for(options.side_trails[index], options) }
}

pub spec fn Branch.is_for(self, trail: SideTrail, options: Options) -> Bool {
  identical(@line.options.value, options)
    and runs_through(@path, trail.points)
    and (@path.size >= 1 and every spot in @path { spot.is_finite() })
    and @line.route.follows(@path)
    and @line.measures(@path)
}

// Whether a line has all of a side trail's points in a row, after at most one bridge.
pub spec fn runs_through(path: [Point], points: [Point]) -> Bool {
  has_run_at(path, 0, points) or has_run_at(path, 1, points)
}

spec fn has_run_at(path: [Point], start: Int, points: [Point]) -> Bool {
  0 <= start <= path.size - points.size
    and every at, spot in points { identical(path[start + at], spot) }
}

pub spec fn has_no_repeats(indexes: [Int]) -> Bool {
  every later in 0..indexes.size {
    every earlier in 0..later { indexes[earlier] != indexes[later] }
  }
}
