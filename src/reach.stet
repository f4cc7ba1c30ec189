// Finds how far along a route one page can go.
//
// A line has its full margin on a page just when it's inside the page less that margin, which is
// called the room. So a stretch fits if its box, measured along the page's axes, fits the room.
import ./geometry { Bounds, Point, onto_axis, point }
import ./route { Route }

// How many of a stretch's points are tried before all of them are.
const sample_count = 16

// The room on a page in ground units.
pub type Gauge { room: Point, grain: F64 }

// `grain` is the most that rounding can be off by. A stretch may exceed the room by that much, so
// that an exact fit doesn't cost a page.
pub fn Gauge.new(room: Point, grain: F64) -> Gauge {
  Gauge { room: room + point(grain, grain), grain }
}

// Returns the end of the longest stretch from `start` that fits on a page along one of `axes`.
pub fn Gauge.reach(self, axes: [Point], route: Route, start: F64) -> F64 {
  origin = route.point_at(start)
  first = route.index_after(start)
  var best = start, last = first, tip = origin
  for axis in axes {
    if not @might_hold(axis, origin, route.points[first..last], tip) { continue }
    end = @reach_along(axis, route, start)
    if end >= route.length() - @grain { return route.length() }
    if end > best {
      best = end
      last = route.index_after(end)
      tip = route.point_at(end)
    }
  }

  best
}

// Rules out most axes from the ends of a stretch and a few of the points between them.
fn Gauge.might_hold(self, axis: Point, origin: Point, between: [Point], tip: Point) -> Bool {
  var box = Bounds.at(Point.zero()).including(onto_axis(tip - origin, axis))
  for index in 0..between.size by between.size / sample_count + 1 {
    if not box.fits(@room) { return false }
    box = box.including(onto_axis(between[index] - origin, axis))
  }

  box.fits(@room)
}

fn Gauge.reach_along(self, axis: Point, route: Route, start: F64) -> F64 {
  origin = route.point_at(start)
  var box = Bounds.at(Point.zero()), from = Point.zero(), distance = start
  for index in route.index_after(start)..route.points.size {
    to = onto_axis(route.points[index] - origin, axis)
    grown = box.including(to)
    if not grown.fits(@room) {
      // The page can still slide, so a point fits if it's within the room of the box's far side.
      allowed = Bounds { low: box.high - @room, high: box.low + @room }
      return distance + (route.distances[index] - distance) * fraction_inside(allowed, from, to)
    }

    box = grown
    from = to
    distance = route.distances[index]
  }

  route.length()
}

// Returns how much of the way from `from` to `to` can be gone before leaving the box.
fn fraction_inside(box: Bounds, from: Point, to: Point) -> F64 {
  min(
    min(fraction_under(box.high.x, from.x, to.x), fraction_under(-box.low.x, -from.x, -to.x)),
    min(fraction_under(box.high.y, from.y, to.y), fraction_under(-box.low.y, -from.y, -to.y)),
  )
}

fn fraction_under(limit: F64, from: F64, to: F64) -> F64 {
  if to <= limit { 1.0 } else if from >= limit { 0.0 } else { (limit - from) / (to - from) }
}
