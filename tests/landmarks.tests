// Tries joins that can't be clear of every landmark.
import random

import routepages { Dimensions, Landmark, Options, Page, Point, plan }

import ./helpers { are_joins_clear }
import ./model
import ./samples { Request, Shape, crowded_sample }

// Returns some of the places that the join between two pages could have, with no other join moving.
fn other_places(path: [Point], options: Options, earlier: Page, later: Page) -> List<Point> {
  half = options.overlap / 2.0
  (start, end) =
    model.least_stretch(earlier.previous?.distance, later.next?.distance, later.end, options)
  List
    .filled_by(100, step => start + (end - start) * F64(step) / 100.0)
    .filter(join => model.fits(path, options, start, join + half, slack: -1e-3))
    .filter(join => model.fits(path, options, join - half, end, slack: -1e-3))
    .map(join => model.place_at(path, join))
}

// Returns how much of a landmark's clearance a place has, from 0 to 1.
fn share_of(landmark: Landmark, place: Point) -> F64 {
  min((place - landmark.at).length() / landmark.clearance, 1.0)
}

test "a join is near a landmark only if leaving costs a page or other clearance" (
  shape: Shape,
  seed: u64,
) {
  Request { path, options } = crowded_sample(shape, seed)
  pages = plan(path, options)
  for index, mark in pages.filter_map(page => page.next) {
    here = model.place_at(path, mark.distance)
    for there in other_places(path, options, pages[index], pages[index + 1]) {
      if options.landmarks.any(spot => share_of(spot, there) < share_of(spot, here)) { continue }
      for spot in mark.too_close_to.map(near => options.landmarks[near]) {
        expect share_of(spot, there) < 1.0

        // Clearance comes in steps, but the join has at least half of what it could have.
        expect share_of(spot, there) <= max(2.0 * share_of(spot, here), 1.0 / 64.0)
      }
    }
  }
}

// Whether joins at whole numbers, at most `stride` apart, can pass the posts on a straight path.
fn can_pass(posts: [(Int, Int)], from: Int, to: Int, stride: Int, page_count: Int) -> Bool {
  var join = from
  for _ in 1..page_count {
    join += stride
    while posts.any(((at, clearance)) => (join - at).abs() < clearance) { join -= 1 }
  }

  join + stride >= to
}

// Whole numbers make ties, which `can_pass` judges with no rounding.
test "joins that can only just be clear are, in any units" (seed: u64) {
  var rng = random.new(seed)
  (length, half_overlap) = (9 + rng.below(20), rng.below(3))
  posts = List.filled_by(rng.below(12), _ => (rng.below(length), rng.below(3)))
  unit = each(1.0, 0.1, 0.7)
  options = Options {
    scale: unit,
    page: Dimensions { width: 8.0, height: 8.0 },
    overlap: F64(2 * half_overlap) * unit,
    landmarks: posts.map(((at, clearance)) => {
      Landmark { at: Point { x: F64(at) * unit, y: 0.0 }, clearance: F64(clearance) * unit }
    }),
  }

  pages = plan([Point.zero(), Point { x: F64(length) * unit, y: 0.0 }], options)
  stride = 8 - 2 * half_overlap
  expect are_joins_clear(pages)
    == can_pass(posts, half_overlap, length - half_overlap, stride, pages.size)
}

test "a page is split for its legend if any place that would do is clear" (seed: u64) {
  // The legend leaves 650.5 for the path, so the join has to be from 350 to 650.
  var rng = random.new(seed)
  posts = List.filled_by(rng.below(30), _ => (rng.below(1000), rng.below(80)))
  options = Options {
    scale: 1.0,
    page: Dimensions { width: 1020.0, height: 600.0 },
    margin: 10.0,
    legend: Dimensions { width: 349.5, height: 600.0 },
    landmarks: posts.map(((at, clearance)) => {
      Landmark { at: Point { x: F64(at), y: 0.0 }, clearance: F64(clearance) }
    }),
  }

  pages = plan([Point.zero(), Point { x: 1000.0, y: 0.0 }], options)
  expected = if can_pass(posts, from: 0, to: 1000, stride: 650, page_count: 2) { 2 } else { 0 }
  expect pages.count(page => page.legend is not none) == expected
}
