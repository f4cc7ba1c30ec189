// Tries the rules for reading forward on random requests, against the plain model and against the
// guide that's planned with the option off.
import routepages { Corner, Options, Page, Point, plan }

import ./corners
import ./model
import ./samples { Request, Shape, forward_sample }

// Returns each page with the option off, and with it on.
fn both_ways(path: [Point], options: Options) -> List<(Page, Page)> {
  (before, after) = (plan(path, Options { ..options, read_forward: false }), plan(path, options))
  expect before.size == after.size
  List.filled_by(before.size, at => (before[at], after[at]))
}

// Returns each of a page's marks as the place on the ground where it is, and a step ahead of that.
fn marks_on_ground(page: Page) -> List<Point> {
  marks = [page.previous, page.next].filter_map(slot => slot.map(mark => (mark.at, mark.heading)))
    + page.junctions.map(mark => (mark.at, mark.heading))
  marks.flat_map(((at, heading)) => [at, at + heading].map(spot => page.frame.to_ground(spot)))
}

// Leaves out all that a turn may change.
fn without_turn(page: Page) -> Page {
  (at, heading) = (Point.zero(), Point.zero())
  Page {
    ..page,
    frame: routepages.Frame { ..page.frame, rotation: 0.0 },
    previous: page.previous.map(mark => routepages.Mark { ..mark, at, heading }),
    next: page.next.map(mark => routepages.Mark { ..mark, at, heading }),
    legend: none,
    junctions: page.junctions.map(mark => routepages.JunctionMark { ..mark, at, heading }),
  }
}

test "just the backward pages turn, if their half turn is allowed" (shape: Shape, seed: u64) {
  Request { path, options } = forward_sample(shape, seed)
  for (before, after) in both_ways(path, options) {
    line = before.side_trail.map(index => model.bridged(path, options.side_trails[index])) else path
    opposite = options.rotations.first_where(
      rotation => (rotation - before.frame.rotation).floor_mod(360.0) == 180.0
    )
    if opposite is none {
      expect after == before
      continue
    }

    // The two agree unless it's a matter of what counts as rounding.
    verdicts = [1e-12, 1e-5].map(rounding => model.is_backward(before, line, rounding))
    expect verdicts.has(after != before)
    expect after == before or after.frame.rotation == opposite
  }
}

test "a turned page shows the same ground, and marks the same places" (shape: Shape, seed: u64) {
  Request { path, options } = forward_sample(shape, seed)
  for (before, after) in both_ways(path, options) {
    expect without_turn(after) == without_turn(before)
    expect before.frame.corners()
      .all(corner => after.frame.corners().any(other => (other - corner).length() < 1e-6))

    places = marks_on_ground(before)
    for at, place in marks_on_ground(after) { expect (place - places[at]).length() < 1e-6 }
  }
}

test "a turned page keeps its legend, in the first clear corner" (shape: Shape, seed: u64) {
  Request { path, options } = forward_sample(shape, seed)
  for (before, after) in both_ways(path, options) {
    expect after.legend?.size == before.legend?.size
    legend = after.legend else continue
    expect corners.is_clear(after.frame, legend.corner, path, options, spare: -2e-6)
    for corner in Corner.all[..Int(legend.corner)] {
      expect not corners.is_clear(after.frame, corner, path, options, spare: 0.0)
    }
  }
}

test "reading forward changes no refusal" (shape: Shape, seed: u64) {
  Request { path, options: given } = forward_sample(shape, seed)
  options = Options { ..given, overlap: each(given.overlap, 90.0), max_pages: 6 }
  _ = plan(path, Options { ..options, read_forward: false }) catch problem {
    expect plan(path, options) fails refusal and refusal == problem
    return
  }

  expect plan(path, options) succeeds
}
