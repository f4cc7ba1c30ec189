// The stretches of a route that are too close to a landmark for a join.
import ./geometry { Bounds, Point, onto_axis }
import ./job { Job }
import ./route { Route, Stretch }

// The stretches are in order, and don't touch. Their own ends count as clear.
pub type Zones { stretches: List<Stretch> }

pub fn Zones.empty() -> Zones { Zones { stretches: [] } }

// Finds where the route is within `fraction` of some landmark's clearance. A route that passes a
// landmark twice gets a zone each time.
pub fn Zones.new(job: Job, fraction: F64) -> Zones {
  var found = List<Stretch>()
  for landmark in job.options.landmarks {
    // The tolerance keeps a join at the zone's very end clear, in spite of rounding.
    radius = landmark.clearance * fraction + job.tolerance()
    var around = List<Stretch>()
    for index in job.segments.near(Bounds.at(landmark.at).padded(radius)) {
      if part_within(job.route, index, landmark.at, radius) is some(part) { add(edit around, part) }
    }

    found.append(around)
  }

  var stretches = List<Stretch>()
  for stretch in found.sorted_by(zone => zone.start) { add(edit stretches, stretch) }
  Zones { stretches }
}

// Adds a stretch that starts no sooner than the last, and merges the two if they touch.
fn add(edit stretches: List<Stretch>, stretch: Stretch) {
  if edit stretches.last() is some(last) and stretch.start <= last.end {
    last.end = max(last.end, stretch.end)
  } else {
    stretches.push(stretch)
  }
}

// Returns the part of the segment ending at point `index` that's inside a circle.
fn part_within(route: Route, index: Int, center: Point, radius: F64) -> Stretch? {
  offset = onto_axis(center - route.points[index - 1], route.heading_to(index))
  aside = offset.y.abs()
  if aside >= radius { return none }
  half_chord = (radius - aside).sqrt() * (radius + aside).sqrt()
  from = route.distances[index - 1]
  start = max(from + (offset.x - half_chord), from)
  end = min(from + (offset.x + half_chord), route.distances[index])
  if start < end { Stretch { start, end } } else { none }
}

pub fn Zones.is_clear(self, distance: F64) -> Bool { @around(distance) is none }

// Returns the last clear place that's not after `distance`.
pub fn Zones.clear_before(self, distance: F64) -> F64 { @around(distance)?.start else distance }

// Returns the clear place from `low` to `high` that's nearest to `target`. `high` must be clear.
pub fn Zones.nearest_clear(self, target: F64, low: F64, high: F64) -> F64 {
  wanted = target.clamp(low, high)
  zone = @around(wanted) else return wanted
  is_start_nearer = target - zone.start < zone.end - target
  if zone.start >= low and is_start_nearer { zone.start } else { min(zone.end, high) }
}

fn Zones.around(self, distance: F64) -> Stretch? {
  zone = try @stretches.get(@stretches.partition_point(passed => passed.end <= distance))
  if zone.start < distance { zone } else { none }
}
