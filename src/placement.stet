// Lays a page over its stretch of the route.
import ./frame { Frame }
import ./geometry { Bounds, Point, direction_of, onto_axis, point }
import ./job { Job }
import ./route { Stretch }

// Returns a frame that's centered on the stretch, at the first rotation that holds it.
pub fn place(job: Job, stretch: Stretch) -> Frame {
  points = job.route.points_of(stretch)
  for rotation in job.options.rotations {
    if centered_frame(job, points, rotation) is some(frame) { return frame }
  }

  panic("a stretch that was measured to fit has no frame")
}

fn centered_frame(job: Job, points: [Point], rotation: F64) -> Frame? {
  axis = direction_of(rotation)
  origin = points[0]
  room = job.room + point(job.tolerance(), job.tolerance())
  var box = Bounds.at(Point.zero())
  for spot in points {
    box = box.including(onto_axis(spot - origin, axis))
    if not box.fits(room) { return none }
  }

  center = origin + box.center().rotate(axis)
  Frame { center, rotation, size: job.options.page, scale: job.options.scale }
}
