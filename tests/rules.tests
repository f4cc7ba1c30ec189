// Tries the rules in NOTES.md on random requests, as a user of the package sees them.
import routepages { Dimensions, Options, Page, Point, plan }

import ./corners
import ./model
import ./samples { Request, Shape, cramped_sample, sample }

test "every part of the path is on a page, with its full margin" (shape: Shape, seed: u64) {
  Request { path, options } = sample(shape, seed)
  pages = plan(path, options)
  expect pages[0].start == 0.0
  expect pages[pages.size - 1].end.is_near(model.length_of(path), 1e-6)
  for page in pages {
    for spot in model.piece_of(path, page.start, page.end) {
      expect model.depth_inside(page.frame, spot) >= options.margin * options.scale - 1e-6
    }
  }
}

test "every page has the size, the scale and an allowed rotation" (shape: Shape, seed: u64) {
  Request { path, options } = sample(shape, seed)
  for page in plan(path, options) {
    expect page.frame.scale == options.scale and page.frame.size == options.page
    expect options.rotations.has(page.frame.rotation)
    corners = page.frame.corners()
    expect (corners[1] - corners[0]).length().is_near(options.page.width * options.scale, 1e-6)
    expect (corners[2] - corners[1]).length().is_near(options.page.height * options.scale, 1e-6)
  }
}

test "each page moves on, and shares the overlap with the last" (shape: Shape, seed: u64) {
  Request { path, options } = sample(shape, seed)
  pages = plan(path, options)
  for index, page in pages {
    expect page.number == index + 1
    if index == 0 { continue }
    last = pages[index - 1]
    expect last.start < page.start and last.end < page.end
    expect last.end - page.start >= options.overlap
  }
}

test "with no legend, one page fewer wouldn't be enough" (shape: Shape, seed: u64) {
  Request { path, options } = sample(shape, seed)
  count = plan(path, Options { ..options, legend: none }).size
  expect not model.can_cover(path, List.filled(count - 1, options), slack: 0.0)
}

test "a mark names the page that really has the path beyond it" (shape: Shape, seed: u64) {
  Request { path, options } = sample(shape, seed)
  pages = plan(path, options)
  expect pages[0].previous is none and pages[pages.size - 1].next is none
  for page in pages[..pages.size - 1] {
    onward = page.next else panic("a page has no mark for the next")
    named = pages.first_where(other => other.number == onward.page) else panic("no such page")
    back = named.previous else panic("a page has no mark for the last")
    expect onward.page == page.number + 1 and back.page == page.number
    expect onward.distance.is_near((named.start + page.end) / 2.0, 1e-6)

    join = model.place_at(path, onward.distance)
    expect (page.frame.to_ground(onward.at) - join).length() < 1e-6
    expect (named.frame.to_ground(back.at) - join).length() < 1e-6
  }
}

test "a mark points along the path, however its page is turned" (shape: Shape, seed: u64) {
  Request { path, options } = sample(shape, seed)
  for page in plan(path, options) {
    for slot in [page.previous, page.next] {
      mark = slot else continue
      heading = model.heading_on_ground(page.frame, mark.heading)
      expect model.is_right_heading(path, options, mark.distance, heading)
    }
  }
}

test "the overlaps are equal" (shape: Shape, seed: u64) {
  Request { path, options } = sample(shape, seed)
  pages = plan(path, options)
  for index in 1..pages.size {
    expect (pages[index - 1].end - pages[index].start).is_near(pages[0].end - pages[1].start, 1e-6)
  }
}

test "if nothing is in the way, the rotations allow no wider overlap" (shape: Shape, seed: u64) {
  Request { path, options } = sample(shape, seed)
  pages = plan(path, Options { ..options, landmarks: [], legend: none })
  if pages.size == 1 { return }
  wider = Options { ..options, overlap: pages[0].end - pages[1].start + 1e-3 }
  expect not model.can_cover(path, model.as_turned(pages, wider), slack: 0.0)
}

test "each join takes its share of the slack, if the next page allows" (shape: Shape, seed: u64) {
  Request { path, options } = sample(shape, seed)
  pages = plan(path, Options { ..options, landmarks: [], legend: none })
  if pages.size == 1 { return }
  widened = Options { ..options, overlap: pages[0].end - pages[1].start }
  (count, half) = (pages.size - 1, widened.overlap / 2.0)
  turned = model.as_turned(pages, widened)

  // Rounding can decide whether a page holds a whole loop, so this is tried with more or less room.
  aims = [-1e-6, 1e-6].flat_map(slack => [-1e-6, 1e-6].map(other_slack => {
    latest = model.latest_joins(path, turned, slack)
    from_end = model.latest_joins(path.reversed(), turned.reversed(), other_slack).reversed()
    List.filled_by(count, index => {
      earliest = model.length_of(path) - from_end[index]
      (latest[index] * F64(count - index) + earliest * F64(index + 1)) / F64(pages.size)
    })
  }))

  for index, mark in pages.filter_map(page => page.next) {
    expect aims.any(aim => aim[index] <= mark.distance + 1e-2)
    is_held_by_next = not model.fits(
      path,
      turned[index + 1],
      mark.distance - half - 1e-2,
      pages[index + 1].end,
      -1e-6,
    )
    expect is_held_by_next or aims.any(aim => aim[index] >= mark.distance - 1e-2)
  }
}

test "joins are clear of landmarks if they all can be, or else say so" (shape: Shape, seed: u64) {
  Request { path, options } = sample(shape, seed)
  pages = plan(path, options)
  marks = pages.filter_map(page => page.next)
  for mark in marks {
    join = model.place_at(path, mark.distance)
    for index, landmark in options.landmarks {
      gap = (join - landmark.at).length() - landmark.clearance
      expect if mark.too_close_to.has(index) { gap < 1e-6 } else { gap > -1e-6 }
    }
  }

  fewest = plan(path, Options { ..options, legend: none }).size
  if model.can_keep_clear(path, List.filled(fewest, options)) {
    expect marks.all(mark => mark.too_close_to.is_empty())
  }
}

test "a legend is in its corner, a margin away from everything on the page" (
  shape: Shape,
  seed: u64,
) {
  Request { path, options } = sample(shape, seed)
  var spots = options.landmarks.map(landmark => landmark.at) + [path[0]]
  for index in 1..path.size {
    for step in 1..=50 {
      spots.push(path[index - 1].mix(path[index], F64(step) / 50.0))
    }
  }

  Dimensions { width, height } = options.page
  for page in plan(path, options) {
    legend = page.legend else continue
    far = legend.at + Point { x: legend.size.width, y: legend.size.height }
    expect options.legend == legend.size
    expect if legend.corner.name.ends_with("right") {
      legend.at.x == width - legend.size.width
    } else {
      legend.at.x == 0.0
    }

    expect if legend.corner.name.starts_with("top") {
      legend.at.y == height - legend.size.height
    } else {
      legend.at.y == 0.0
    }

    for spot in spots {
      paper = page.frame.to_paper(spot)
      if not (1e-6 < paper.x < width - 1e-6 and 1e-6 < paper.y < height - 1e-6) { continue }
      expect (paper - paper.max(legend.at).min(far)).length() >= options.margin - 1e-6

      // With no margin, that would allow a place under the legend.
      expect not (legend.at.x < paper.x < far.x and legend.at.y < paper.y < far.y)
    }
  }
}

test "a page is added only for a legend, and never for a landmark" (shape: Shape, seed: u64) {
  Request { path, options } = sample(shape, seed)
  fewest = plan(path, Options { ..options, landmarks: [], legend: none }).size
  expect plan(path, Options { ..options, legend: none }).size == fewest
  pages = plan(path, options)
  added = pages.size - fewest
  expect added == 0 or 0 < added < pages.count(page => page.legend is not none)
}

test "a page has no legend only if no turn or slide clears a corner" (shape: Shape, seed: u64) {
  Request { path, options } = sample(shape, seed)
  for page in plan(path, options) {
    expect page.legend is not none or not corners.has_corner(path, options, page.start, page.end)
  }
}

fn count_too_close(pages: [Page]) -> Int {
  pages.count(page => page.next is some(mark) and not mark.too_close_to.is_empty())
}

test "a page is split only if it has no corner, and its parts do" (shape: Shape, seed: u64) {
  Request { path, options } = sample(shape, seed)
  bare = plan(path, Options { ..options, legend: none })
  needed = bare.filter_map(page => page.next?.distance)
  pages = plan(path, options)
  joins = pages.filter_map(page => page.next?.distance)
  has_cleared_one = count_too_close(pages) < count_too_close(bare)
  for index, join in needed {
    // A join can go along with a part of a split page.
    expect joins.has(join)
      or has_cleared_one
      or bare[index..index + 2].any(
        page => not corners.has_corner(path, options, page.start, page.end)
      )
  }

  for index, join in joins {
    if needed.has(join) { continue }
    (first, second) = (pages[index], pages[index + 1])
    expect not corners.has_corner(path, options, first.start, second.end)
    expect has_cleared_one or (first.legend is not none and second.legend is not none)
  }
}

test "a line that needs no split keeps its joins" (shape: Shape, seed: u64) {
  Request { path, options } = sample(shape, seed)
  bare = plan(path, Options { ..options, legend: none })
  have_corners = bare.all(page => {
    (start, end) = model.least_stretch_of(page, options)
    corners.has_corner(path, options, start, end)
  })

  if not have_corners { return }
  expect plan(path, options).map(page => page.next?.distance)
    == bare.map(page => page.next?.distance)
}

test "no more pages lack a legend than at the least overlap, split" (shape: Shape, seed: u64) {
  Request { path, options } = each(sample(shape, seed), cramped_sample(seed))
  hopeless = plan(path, Options { ..options, legend: none }).count(page => {
    (start, end) = model.least_stretch_of(page, options)
    not (corners.has_corner(path, options, start, end)
      or corners.can_split(path, options, start, end))
  })

  expect plan(path, options).count(page => page.legend is none) <= hopeless
}
