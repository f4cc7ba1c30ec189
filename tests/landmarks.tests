// Tries joins that can't be clear of every landmark.
import random

import routepages { Landmark, Options, Page, Point, plan }

import ./model
import ./samples { Request, Shape, sample }

// Returns a request with many landmarks, a few of which ask for more clearance than a page can
// give.
fn crowded_sample(shape: Shape, seed: u64) -> Request {
  Request { path, options } = sample(shape, seed)
  var rng = random.new(seed +% 1)
  landmarks = List.filled_by(30, _ => {
    at = model.place_at(path, rng.float() * model.length_of(path))
    Landmark { at, clearance: rng.float() * if rng.below(10) == 0 { 600.0 } else { 20.0 } }
  })

  Request { path, options: Options { ..options, landmarks, legend: none } }
}

// Returns some of the places that the join between two pages could have, with no other join moving.
fn other_places(path: [Point], options: Options, earlier: Page, later: Page) -> List<Point> {
  half = options.overlap / 2.0
  start = earlier.previous.map(mark => mark.distance - half) else earlier.start
  end = later.next.map(mark => mark.distance + half) else later.end
  List
    .filled_by(100, step => start + (end - start) * F64(step) / 100.0)
    .filter(join => model.fits(path, options, start, join + half, slack: -1e-3))
    .filter(join => model.fits(path, options, join - half, end, slack: -1e-3))
    .map(join => model.place_at(path, join))
}

// Returns how much of a landmark's clearance a place has, from 0 to 1.
fn share_of(landmark: Landmark, place: Point) -> F64 {
  min((place - landmark.at).length() / landmark.clearance, 1.0)
}

test "a join is near a landmark only if leaving costs a page or other clearance" (
  shape: Shape,
  seed: u64,
) {
  Request { path, options } = crowded_sample(shape, seed)
  pages = plan(path, options)
  for index, mark in pages.filter_map(page => page.next) {
    here = model.place_at(path, mark.distance)
    for there in other_places(path, options, pages[index], pages[index + 1]) {
      if options.landmarks.any(spot => share_of(spot, there) < share_of(spot, here)) { continue }
      for spot in mark.too_close_to.map(near => options.landmarks[near]) {
        expect share_of(spot, there) < 1.0

        // Clearance comes in steps, but the join has at least half of what it could have.
        expect share_of(spot, there) <= max(2.0 * share_of(spot, here), 1.0 / 64.0)
      }
    }
  }
}
