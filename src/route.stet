// A path whose places are named by their distance from its start.
import ./geometry { Bounds, Point, distance_between, point }

// The distances start at 0 and rise strictly, so every segment has a direction. Segments count
// from 0, and each starts at the point that has its index.
pub type Route { pub readonly points: List<Point>, pub readonly distances: List<F64> }
  where points.size >= 1 and distances.size == points.size

// The part of a route between two distances from its start.
pub data Stretch { start: F64, end: F64 }

// Leaves out each point that adds no length, such as a repeat.
pub fn Route.new(path: [Point]) -> Route {
  require not path.is_empty()

  claim result.follows(path)

  var points: List<Point> = [path[0]], distances: List<F64> = [0.0]
  for index in 1..path.size {
    invariant points.size >= 1 and distances.size == points.size
    invariant rises_from_zero(distances)

    invariant stands_for(points[points.size - 1], distances[points.size - 1], path[index - 1])
    invariant every done in 0..index {
      has_step(points, distances, path[max(done - 1, 0)], path[done])
    }

    spot = path[index]
    so_far = distances[distances.size - 1]
    distance = so_far + distance_between(points[points.size - 1], spot)
    if distance > so_far {
      points.push(spot)
      distances.push(distance)
    }
  }

  Route { points, distances }
}

pub fn Route.length(self) -> F64 { @distances[@distances.size - 1] }

pub fn Route.whole(self) -> Stretch { Stretch { start: 0.0, end: @length() } }

// Returns the route as it's seen from its end. The distances are mirrored and not measured again,
// since a second sum would drift from the first.
pub fn Route.reversed(self) -> Route {
  var points = List<Point>(), distances = List<F64>()
  for index, spot in reverse @points {
    distance = @length() - @distances[index]
    if distances.last() == distance { continue }
    points.push(spot)
    distances.push(distance)
  }

  Route { points, distances }
}

// Returns the index of the first point beyond a distance, or the count of points if there's none.
pub fn Route.index_after(self, distance: F64) -> Int {
  @distances.partition_point(passed => passed <= distance)
}

// A distance that's off either end gives that end.
pub fn Route.point_at(self, distance: F64) -> Point {
  next = @index_after(distance)
  if next == 0 { return @points[0] }
  if next == @points.size { return @points[next - 1] }
  fraction = (distance - @distances[next - 1]) / (@distances[next] - @distances[next - 1])
  @points[next - 1] + (@points[next] - @points[next - 1]) * fraction
}

// Returns the direction of travel as a unit vector. At a bend, it's that of the segment ahead.
pub fn Route.heading_at(self, distance: F64) -> Point {
  require @points.size >= 2

  @heading_of((@index_after(distance) - 1).clamp(0, @points.size - 2))
}

pub fn Route.heading_of(self, segment: Int) -> Point {
  (from, to) = (@points[segment], @points[segment + 1])
  (to - from) / distance_between(from, to)
}

pub fn Route.segment_boxes(self) -> List<Bounds> {
  List.filled_by(@points.size - 1, at => Bounds.at(@points[at]).including(@points[at + 1]))
}

// Returns the points that a stretch runs straight between, including its two ends.
pub fn Route.points_of(self, stretch: Stretch) -> List<Point> {
  claim result.size >= 2
  claim identical(result[0], @point_at(stretch.start))
  claim identical(result[result.size - 1], @point_at(stretch.end))
  claim identical(
    result[1..result.size - 1],
    @points[@index_after(stretch.start)..@index_after(stretch.end)],
  )

  var points: List<Point> = [@point_at(stretch.start)]
  points.extend(@points[@index_after(stretch.start)..@index_after(stretch.end)])
  points.push(@point_at(stretch.end))
  points
}

// Whether the route is made of the path's points, and has each of its segments.
pub spec fn Route.follows(self, path: [Point]) -> Bool {
  rises_from_zero(@distances)
    and (every kept in @points {
      any given in path { identical(kept, given) }
    })
    and every index in 0..path.size {
      has_step(@points, @distances, path[max(index - 1, 0)], path[index])
    }
}

pub spec fn rises_from_zero(distances: [F64]) -> Bool {
  distances.size >= 1 and identical(distances[0], 0.0) and every later in 0..distances.size {
    every earlier in 0..later { distances[earlier] < distances[later] }
  }
}

// Whether a step of the path goes from one of `points` to the next, or stays at that one.
pub spec fn has_step(points: [Point], distances: [F64], from: Point, to: Point) -> Bool {
  any at in 0..min(points.size, distances.size) { is_step_at(points, distances, at, from, to) }
}

pub spec fn is_step_at(points: [Point], distances: [F64], at: Int, from: Point, to: Point) -> Bool {
  0 <= at < min(points.size, distances.size)
    and stands_for(points[at], distances[at], from)
    and (stands_for(points[at], distances[at], to)
      or (at + 1 < points.size and identical(points[at + 1], to)))
}

// Whether `given` is the point that was kept, or too close to it to add to the distance so far.
pub spec fn stands_for(kept: Point, so_far: F64, given: Point) -> Bool {
  identical(kept, given) or not (so_far + distance_between(kept, given) > so_far)
}
