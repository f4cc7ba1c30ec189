// The stretches of a route that are too close to a landmark for a join.
import ./geometry { Point, TurnedBox, distance_between, onto_axis, point }
import ./line { Line }
import ./options { Landmark }
import ./route { Route, Stretch }

// Whether a place lacks a landmark's clearance by more than rounding.
pub fn is_too_close(line: Line, spot: Point, landmark: Landmark) -> Bool {
  distance_between(spot, landmark.at) < landmark.clearance - line.rounding.tolerance()
}

// The stretches are in order, and don't touch. Their own ends count as clear.
pub type Zones { pub readonly stretches: List<Stretch> }

pub fn Zones.empty() -> Zones { Zones { stretches: [] } }

// Finds where the route is within some landmark's clearance.
pub fn Zones.new(line: Line) -> Zones {
  found = line.landmarks_along().flat_map(landmark => Zones.of(line, landmark, 1.0).stretches)
  var zones = Zones.empty()
  for stretch in found.sorted_by(zone => zone.start) { zones.add(stretch) }
  zones
}

// Finds where the route is within `fraction` of one landmark's clearance. A route that passes it
// twice gets a zone each time.
pub fn Zones.of(line: Line, landmark: Landmark, fraction: F64) -> Zones {
  // This is between the clearance and what `is_too_close` allows. So in spite of rounding, a place
  // that has exactly the clearance is outside the zone, and the zone's own ends aren't too close.
  radius = landmark.clearance * fraction - line.rounding.tolerance() / 2.0
  var zones = Zones.empty()
  for segment in line.segments.near(TurnedBox.around([landmark.at], point(1.0, 0.0), radius)) {
    if part_within(line.route, segment, landmark.at, radius) is some(part) { zones.add(part) }
  }

  zones
}

// Adds a stretch, and merges it with any that it touches.
pub fn Zones.add(edit self, stretch: Stretch) {
  (first, after) = @indexes_touching(stretch)
  if first == after {
    @stretches.insert(first, stretch)
  } else {
    start = min(stretch.start, @stretches[first].start)
    @stretches[first] = Stretch { start, end: max(stretch.end, @stretches[after - 1].end) }
    @stretches.remove_range(first + 1, after)
  }
}

pub fn Zones.touching(self, stretch: Stretch) -> [Stretch] {
  (first, after) = @indexes_touching(stretch)
  @stretches[first..after]
}

fn Zones.indexes_touching(self, stretch: Stretch) -> (Int, Int) {
  first = @stretches.partition_point(zone => zone.end < stretch.start)
  (first, @stretches.partition_point(zone => zone.start <= stretch.end))
}

// Returns the part of a segment that's inside a circle.
fn part_within(route: Route, segment: Int, center: Point, radius: F64) -> Stretch? {
  offset = onto_axis(center - route.points[segment], route.heading_of(segment))
  aside = offset.y.abs()
  if aside >= radius { return none }
  half_chord = (radius - aside).sqrt() * (radius + aside).sqrt()
  from = route.distances[segment]
  start = max(from + (offset.x - half_chord), from)
  end = min(from + (offset.x + half_chord), route.distances[segment + 1])
  if start < end { Stretch { start, end } } else { none }
}

pub fn Zones.is_clear(self, distance: F64) -> Bool { @around(distance) is none }

// Returns the last clear place that's not after `distance`.
pub fn Zones.clear_before(self, distance: F64) -> F64 { @around(distance)?.start else distance }

// Returns the first clear place that's not before `distance`.
pub fn Zones.clear_after(self, distance: F64) -> F64 { @around(distance)?.end else distance }

// Returns the last place that's not after `distance`, and is clear of `other` as well.
pub fn Zones.clear_of_both_before(self, other: Zones, distance: F64) -> F64 {
  var place = @clear_before(distance)
  while other.around(place) is some(zone) { place = @clear_before(zone.start) }
  place
}

// Returns the clear place from `low` to `high` that's nearest to `target`. `high` must be clear.
pub fn Zones.nearest_clear(self, target: F64, low: F64, high: F64) -> F64 {
  wanted = target.clamp(low, high)
  zone = @around(wanted) else return wanted
  is_start_nearer = target - zone.start < zone.end - target
  if zone.start >= low and is_start_nearer { zone.start } else { min(zone.end, high) }
}

// Returns the zone that a place is in.
pub fn Zones.around(self, distance: F64) -> Stretch? {
  zone = try @stretches.get(@stretches.partition_point(passed => passed.end <= distance))
  if zone.start < distance { zone } else { none }
}
