// Finds where a side trail meets the main route.
import ./geometry { Point, distance_between }
import ./line { Line }
import ./route { Route }

// A place on the main route, as its distance from the start and as a point on the ground.
pub data Junction { distance: F64, at: Point }

// Returns the place on the route that's nearest to `spot`. Of those that are equally near, to
// within rounding, it's the earliest.
pub fn junction_for(main: Line, spot: Point) -> Junction {
  points = main.route.points
  nearest = main.segments.nearest(spot, main.rounding.tolerance_from(spot), segment => {
    distance_between(nearest_on_segment(main.route, segment, spot).at, spot)
  })

  first = nearest else return Junction { distance: 0.0, at: points[0] }

  // A point a little before the nearest place can be as near to within rounding. That's no tie, so
  // this goes on for as long as the route gets nearer.
  for segment in first..points.size - 1 {
    junction = nearest_on_segment(main.route, segment, spot)
    if junction.at != points[segment + 1] { return junction }
  }

  Junction { distance: main.route.length(), at: points[points.size - 1] }
}

fn nearest_on_segment(route: Route, segment: Int, spot: Point) -> Junction {
  (from, to) = (route.points[segment], route.points[segment + 1])
  heading = route.heading_of(segment)
  along = max(heading.dot(spot - from), 0.0)
  if along >= distance_between(from, to) {
    Junction { distance: route.distances[segment + 1], at: to }
  } else {
    Junction { distance: route.distances[segment] + along, at: from + heading * along }
  }
}
