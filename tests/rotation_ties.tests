// Tries rotations that only just work, or only just don't, where rounding could decide.
import random

import routepages { Dimensions, Landmark, Options, Point, plan }

import ./helpers { are_joins_clear }
import ./samples { Request, Shape, sample }

// A page of 8 by 6 holds these lengths of a line due east, at these rotations.
const lengths = [6, 8, 10]
const rotations: List<F64> = [90.0, 0.0, 6.0.atan2(8.0).to_degrees()]

// Each post has its distance along the line, and its clearance.
data Line { length: Int, half_overlap: Int, posts: List<(Int, Int)> }

// Whether pages at these ranks in `rotations` can cover the line with every join clear.
fn Line.is_covered_by(self, ranks: [Int]) -> Bool {
  var join = @half_overlap
  for rank in ranks {
    join += lengths[rank] - 2 * @half_overlap
    if join + @half_overlap >= @length { return true }
    while @posts.any(((at, clearance)) => (join - at).abs() < clearance) { join -= 1 }
  }

  false
}

fn all_choices(page_count: Int) -> List<List<Int>> {
  if page_count == 0 { return [[]] }
  all_choices(page_count - 1).flat_map(ranks => [0, 1, 2].map(rank => ranks + [rank]))
}

test "the rotations are the best of all that work, in any units" (seed: u64) {
  var rng = random.new(seed)
  length = 5 + rng.below(26)
  posts = List.filled_by(rng.below(8), _ => (rng.below(length), rng.below(3)))
  line = Line { length, half_overlap: rng.below(3), posts }
  unit = each(1.0, 0.1, 0.7)
  options = Options {
    scale: unit,
    page: Dimensions { width: 8.0, height: 6.0 },
    overlap: F64(2 * line.half_overlap) * unit,
    rotations,
    landmarks: posts.map(((at, clearance)) => {
      Landmark { at: Point { x: F64(at) * unit, y: 0.0 }, clearance: F64(clearance) * unit }
    }),
  }

  pages = plan([Point.zero(), Point { x: F64(length) * unit, y: 0.0 }], options)
  working = all_choices(pages.size).filter(ranks => line.is_covered_by(ranks))
  expect are_joins_clear(pages) != working.is_empty()
  if working.min_by(ranks => (ranks.max() else panic("no pages"), ranks[..])) is some(best) {
    expect pages.map(page => page.frame.rotation) == best.map(rank => rotations[rank])
  }
}

// The rotations are chosen by measuring from both ends of the route. Halving finds a scale where
// the choice changes, which is where those two could disagree, and so fail the audit.
test "a path is planned at the very scale where its rotations change" (shape: Shape, seed: u64) {
  Request { path, options } = sample(shape, seed)
  plain = Options { ..options, legend: none }
  before = plan(path, plain).map(page => page.frame.rotation)
  var low = options.scale, high = options.scale * 1.5
  for _ in 0..52 {
    scale = (low + high) / 2.0
    pages = plan(path, Options { ..plain, scale })
    if pages.map(page => page.frame.rotation) == before { low = scale } else { high = scale }
    for index in 1..pages.size {
      expect pages[index - 1].start < pages[index].start and pages[index - 1].end < pages[index].end
    }
  }
}

test "a page that only rounding calls for isn't left showing just the overlap" {
  Request { path, options } = sample(:switchbacks, 1048636)
  pages = plan(path, Options { ..options, scale: 7.0051457309432745, legend: none })
  expect pages.size == 32 and pages[0].end < pages[1].end
}
