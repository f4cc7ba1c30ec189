// Tries the choice of each page's rotation.
import routepages { Dimensions, Options, Page, Point, plan, rotations_within }

import ./model
import ./samples { Request, Shape, sample }

// A page holds 6,175 by 4,000 on the ground.
const within_45 = Options {
  scale: 25.0,
  page: Dimensions { width: 277.0, height: 190.0 },
  margin: 15.0,
  overlap: 500.0,
  rotations: rotations_within(45.0),
}

const upright_first = Options { ..within_45, rotations: [0.0, 90.0] }

fn line_to(x: F64, y: F64) -> List<Point> { [Point.zero(), Point { x, y }] }

// Returns each page's rotation, and its start and end to the nearest tenth.
fn outline(pages: [Page]) -> List<(F64, F64, F64)> {
  pages.map(page => (page.frame.rotation, page.start.round_to(1), page.end.round_to(1)))
}

test "pages don't turn to widen their overlap" {
  expect outline(plan(line_to(9000.0, 0.0), within_45))
    == [(0.0, 0.0, 6175.0), (0.0, 2825.0, 9000.0)]
  expect outline(plan(line_to(0.0, 7000.0), upright_first))
    == [(0.0, 0.0, 4000.0), (0.0, 3000.0, 7000.0)]
}

test "a page turns as little as it takes to save another" {
  expect outline(plan(line_to(7000.0, 0.0), within_45)) == [(29.0, 0.0, 7000.0)]
}

test "the worst turn is made as small as it can be, and then the first page's" {
  expect outline(plan(line_to(20000.0, 0.0), within_45))
    == [(27.0, 0.0, 6930.4), (29.0, 6405.0, 13465.2), (29.0, 12939.8, 20000.0)]
}

test "if either page could take the less wanted rotation, the later one does" {
  north = line_to(0.0, 9000.0)
  expect outline(plan(north, upright_first)) == [(0.0, 0.0, 4000.0), (90.0, 2825.0, 9000.0)]
  expect outline(plan(north, Options { ..within_45, rotations: [90.0, 0.0] }))
    == [(90.0, 0.0, 6175.0), (90.0, 2825.0, 9000.0)]
}

// Returns every way that the pages could have better rotations, as options for each page. Either
// none takes the least wanted one, or some page improves while those before it stay as they are.
fn better_choices(pages: [Page], options: Options) -> List<List<Options>> {
  ranks = pages.map(page => options.rotations.find(page.frame.rotation) else panic("not allowed"))
  worst = ranks.max() else panic("no pages")
  if worst == 0 { return [] }
  var choices: List<List<Options>> = [List.filled(pages.size, most_wanted(options, worst))]
  for index, rank in ranks {
    if rank == 0 { continue }
    later = List.filled(pages.size - index - 1, most_wanted(options, worst + 1))
    choices.push(model.as_turned(pages[..index], options) + [most_wanted(options, rank)] + later)
  }

  choices
}

fn most_wanted(options: Options, count: Int) -> Options {
  Options { ..options, rotations: options.rotations[..count] }
}

test "if nothing is in the way, better rotations would cost a page" (shape: Shape, seed: u64) {
  Request { path, options } = sample(shape, seed)
  rotations = each(copy options.rotations, rotations_within(45.0, step: 15.0))
  plain = Options { ..options, rotations, landmarks: [], legend: none }
  for choice in better_choices(plan(path, plain), plain) {
    expect not model.can_cover(path, choice, slack: 1e-8)
  }
}
