// Lays a page over its stretch of the route.
import ./frame { Frame }
import ./geometry { Bounds, Point, direction_of, onto_axis, point }
import ./legend { CornerSearch, Legend, hides_no_landmark }
import ./line { Line }
import ./network { Network }
import ./options { Options }
import ./route { Stretch }

// The ways to slide a page, as fractions of how far it can go along each axis, smallest first.
const slides: List<Point> = all_slides()

fn all_slides() -> List<Point> {
  steps = [0.0, 0.5, -0.5, 1.0, -1.0]
  steps.flat_map(x => steps.map(y => point(x, y))).sorted_by(slide => slide.length_squared())
}

// What a page holds at one rotation. The box is measured from `origin`, along the page's own axes.
pub data Fit { rotation: F64, origin: Point, box: Bounds }

// Centers a page on a stretch, at the first rotation that holds it. If that leaves no corner for
// the legend, it tries sliding the page, and then the other rotations.
pub fn place(network: Network, line: Line, stretch: Stretch) -> (Frame, Legend?) {
  claim is_as_asked(result.0, line.options)
  claim is_fair_legend(result.1, result.0, line.options)

  place_among(network, line, fits_of(line, stretch))
}

// Does the same for what has already been measured, with the most wanted rotation first.
pub fn place_among(network: Network, line: Line, fits: [Fit]) -> (Frame, Legend?) {
  claim if every fit in fits { is_allowed(fit.rotation, line.options) } {
    is_as_asked(result.0, line.options)
  }

  claim is_fair_legend(result.1, result.0, line.options)

  first = fits.first() else panic("a stretch that was measured to fit has no frame")
  if line.options.legend is some(size) {
    search = CornerSearch.new(network, line, first.origin)
    for fit in fits {
      for slide in slides {
        frame = frame_for(line, fit, slide)
        if search.clear_legend(frame, size) is some(legend) { return (frame, legend) }
      }
    }
  }

  (frame_for(line, first, Point.zero()), none)
}

// Measures a stretch at each rotation that holds it, with the most wanted first.
pub fn fits_of(line: Line, stretch: Stretch) -> List<Fit> {
  points = line.route.points_of(stretch)
  line.options.rotations.filter_map(rotation => fit_at(line, points, rotation))
}

// Returns the most wanted rotation that holds a stretch.
pub fn first_rotation(line: Line, stretch: Stretch) -> F64 {
  points = line.route.points_of(stretch)
  line.options.rotations.first_where(rotation => fit_at(line, points, rotation) is not none)
    else panic("a stretch that was measured to fit has no rotation")
}

pub fn fit_at(line: Line, points: [Point], rotation: F64) -> Fit? {
  claim if result is some(fit) { identical(fit.rotation, rotation) }

  Fit { rotation, origin: points[0], box: Bounds.at(Point.zero()) }.including(line, points)
}

// Returns none if the page can't hold these points as well. On a finely sampled route, the search
// for a corner spends most of its time here.
pub simd fn Fit.including(self, line: Line, points: [Point]) -> Fit? {
  axis = direction_of(@rotation)
  room = line.room + point(line.rounding.tolerance(), line.rounding.tolerance())
  var box = @box
  for spot in points {
    box = box.including(onto_axis(spot - @origin, axis))
    if not box.fits(room) { return none }
  }

  Fit { ..self, box }
}

fn frame_for(line: Line, fit: Fit, slide: Point) -> Frame {
  axis = direction_of(fit.rotation)
  play = (line.room - fit.box.span()).max(Point.zero()) / 2.0
  center = fit.origin + fit.box.center().rotate(axis) + (play * slide).rotate(axis)
  Frame { center, rotation: fit.rotation, size: line.options.page, scale: line.options.scale }
}

// Whether a frame has exactly the scale and the size that were asked for, and an allowed rotation.
pub spec fn is_as_asked(frame: Frame, options: Options) -> Bool {
  identical(frame.scale, options.scale)
    and identical(frame.size, options.page)
    and is_allowed(frame.rotation, options)
}

pub spec fn is_allowed(rotation: F64, options: Options) -> Bool {
  any allowed in options.rotations { identical(rotation, allowed) }
}

// Whether a legend, if there is one, has the size that was asked for and keeps off the landmarks.
pub spec fn is_fair_legend(slot: Legend?, frame: Frame, options: Options) -> Bool {
  legend = slot else return true
  (options.legend is some(size) and identical(legend.size, size))
    and hides_no_landmark(legend, frame, options)
}
