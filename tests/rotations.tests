// Tries the choice of each page's rotation.
import routepages { Dimensions, Landmark, Options, Page, Point, plan, rotations_within }

import ./corners
import ./helpers { a4, are_joins_clear, joins_of }
import ./model
import ./samples { Request, Shape, crowded_sample, sample }

const within_45 = Options { ..a4, rotations: rotations_within(45.0) }
const upright_first = Options { ..within_45, rotations: [0.0, 90.0] }

fn line_to(x: F64, y: F64) -> List<Point> { [Point.zero(), Point { x, y }] }

// Returns each page's rotation, and its start and end to the nearest tenth.
fn outline(pages: [Page]) -> List<(F64, F64, F64)> {
  pages.map(page => (page.frame.rotation, page.start.round_to(1), page.end.round_to(1)))
}

test "pages don't turn to widen their overlap" {
  expect outline(plan(line_to(9000.0, 0.0), within_45))
    == [(0.0, 0.0, 6175.0), (0.0, 2825.0, 9000.0)]
  expect outline(plan(line_to(0.0, 7000.0), upright_first))
    == [(0.0, 0.0, 4000.0), (0.0, 3000.0, 7000.0)]
}

test "a page turns as little as it takes to save another" {
  expect outline(plan(line_to(7000.0, 0.0), within_45)) == [(29.0, 0.0, 7000.0)]
}

test "the worst turn is made as small as it can be, and then the first page's" {
  expect outline(plan(line_to(20000.0, 0.0), within_45))
    == [(27.0, 0.0, 6930.4), (29.0, 6405.0, 13465.2), (29.0, 12939.8, 20000.0)]
}

test "if either page could take the less wanted rotation, the later one does" {
  north = line_to(0.0, 9000.0)
  expect outline(plan(north, upright_first)) == [(0.0, 0.0, 4000.0), (90.0, 2825.0, 9000.0)]
  expect outline(plan(north, Options { ..within_45, rotations: [90.0, 0.0] }))
    == [(90.0, 0.0, 6175.0), (90.0, 2825.0, 9000.0)]
}

test "a page turns if that's the only way to clear a landmark" {
  hut = Landmark { at: Point { x: 0.0, y: 3500.0 }, clearance: 600.0 }
  pages = plan(line_to(0.0, 7000.0), Options { ..upright_first, landmarks: [hut] })
  expect outline(pages) == [(0.0, 0.0, 4000.0), (90.0, 825.0, 7000.0)]
  expect joins_of(pages) == [2412.5] and are_joins_clear(pages)
}

test "pages don't turn to win back the overlap that a landmark took" {
  hut = Landmark { at: Point { x: 4600.0, y: 0.0 }, clearance: 300.0 }
  legend = Dimensions { width: 60.0, height: 35.0 }
  pages = plan(line_to(9000.0, 0.0), Options { ..within_45, landmarks: [hut], legend })
  expect outline(pages) == [(0.0, 0.0, 5775.0), (0.0, 2825.0, 9000.0)]
  expect joins_of(pages) == [4300.0] and are_joins_clear(pages)
  expect pages.all(page => page.legend?.corner == :bottom_right)
}

test "pages that turned for a landmark share the slack that they then have" {
  // The town holds the overlap to 750, so the second join can be from 8,950 to 9,050. It stays
  // where these rotations would put it with no town.
  town = Landmark { at: Point { x: 0.0, y: 2900.0 }, clearance: 2900.0 }
  pages = plan(line_to(0.0, 12575.0), Options { ..upright_first, landmarks: [town] })
  expect pages.map(page => page.frame.rotation) == [90.0, 0.0, 0.0]
  expect joins_of(pages) == [5800.0, 8975.0] and are_joins_clear(pages)
}

// Returns every way that the pages could have better rotations, as options for each page. Either
// none takes the least wanted one, or some page improves while those before it stay as they are.
fn better_choices(pages: [Page], options: Options) -> List<List<Options>> {
  ranks = pages.map(page => rank_of(page, options))
  worst = ranks.max() else panic("no pages")
  if worst == 0 { return [] }
  var choices: List<List<Options>> = [List.filled(pages.size, most_wanted(options, worst))]
  for index, rank in ranks {
    if rank == 0 { continue }
    later = List.filled(pages.size - index - 1, most_wanted(options, worst + 1))
    choices.push(model.as_turned(pages[..index], options) + [most_wanted(options, rank)] + later)
  }

  choices
}

fn rank_of(page: Page, options: Options) -> Int {
  options.rotations.find(page.frame.rotation) else panic("the rotation isn't allowed")
}

fn most_wanted(options: Options, count: Int) -> Options {
  Options { ..options, rotations: options.rotations[..count] }
}

test "if nothing is in the way, better rotations would cost a page" (shape: Shape, seed: u64) {
  Request { path, options } = sample(shape, seed)
  rotations = each(copy options.rotations, rotations_within(45.0, step: 15.0))
  plain = Options { ..options, rotations, landmarks: [], legend: none }
  for choice in better_choices(plan(path, plain), plain) {
    expect not model.can_cover(path, choice, slack: 1e-8)
  }
}

const clearance_steps = [0.0, 1.0 / 64.0, 1.0 / 32.0, 1.0 / 16.0, 0.125, 0.25, 0.5, 0.75, 1.0]

// Returns the landmarks, each with the largest step of its clearance that a page's next join has.
fn clearances_after(page: Page, path: [Point], landmarks: [Landmark]) -> List<Landmark> {
  mark = page.next else return []
  join = model.place_at(path, mark.distance)
  landmarks.map(landmark => {
    steps = clearance_steps.map(step => step * landmark.clearance)
    gap = (join - landmark.at).length() + 1e-6
    Landmark { ..landmark, clearance: steps.last_where(step => step <= gap) else panic("below 0") }
  })
}

test "better rotations or a wider overlap would cost a page or some clearance" (
  shape: Shape,
  seed: u64,
) {
  Request { path, options } = each(sample(shape, seed), crowded_sample(shape, seed))
  pages = plan(path, Options { ..options, legend: none })
  var choices = better_choices(pages, options)
  if pages is [first, second, ..] {
    wider = Options { ..options, overlap: first.end - second.start + 1e-3 }
    choices.push(model.as_turned(pages, wider))
  }

  kept = pages.map(page => clearances_after(page, path, options.landmarks))
  for edit choice in choices {
    for index, landmarks in kept { choice[index].landmarks = landmarks }
    expect not model.can_keep_clear(path, choice)
  }
}

test "which rotations are most wanted costs no page and no clearance" (shape: Shape, seed: u64) {
  Request { path, options } = crowded_sample(shape, seed)
  pages = plan(path, options)
  others = plan(path, Options { ..options, rotations: options.rotations.reversed() })
  expect pages.map(page => clearances_after(page, path, options.landmarks))
    == others.map(page => clearances_after(page, path, options.landmarks))
}

test "no page could be turned less by giving up its extra overlap" (shape: Shape, seed: u64) {
  Request { path, options } = each(sample(shape, seed), crowded_sample(shape, seed))
  for page in plan(path, Options { ..options, legend: none }) {
    (start, end) = model.least_stretch_of(page, options)
    expect not model.fits(path, most_wanted(options, rank_of(page, options)), start, end, 1e-8)
  }
}

test "landmarks and a legend that aren't in the way turn no page" (shape: Shape, seed: u64) {
  Request { path, options } = sample(shape, seed)
  plain = plan(path, Options { ..options, landmarks: [], legend: none })
  joins = plain.filter_map(page => page.next).map(mark => model.place_at(path, mark.distance))
  landmarks = options.landmarks.filter(landmark => {
    joins.all(join => (join - landmark.at).length() >= landmark.clearance)
  })

  have_corners = plain.all(page => {
    unturned = Options { ..options, landmarks, rotations: [page.frame.rotation] }
    corners.has_corner(path, unturned, page.start, page.end)
  })

  legend = if have_corners { options.legend } else { none }
  expect outline(plan(path, Options { ..options, landmarks, legend })) == outline(plain)
}
