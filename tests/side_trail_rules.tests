// Tries the rules for side trails on random requests, against the plain model.
import routepages { JunctionKind, Options, Page, Point, plan }

import ./corners
import ./model
import ./samples { Request, Shape, branching_sample }

fn pages_of(pages: [Page], side_trail: Int?) -> List<Page> {
  pages.filter(page => page.side_trail == side_trail)
}

fn includes(page: Page, distance: F64) -> Bool { page.start <= distance <= page.end }

// Whether rounding could decide if a page includes a place.
fn is_at_edge(page: Page, distance: F64) -> Bool {
  page.start - 1e-6 < distance < page.start or page.end < distance < page.end + 1e-6
}

// Returns the number of a junction's home, and then that of the other page if rounding could
// decide.
fn homes_of(pages: [Page], distance: F64) -> List<Int> {
  joins = pages_of(pages, none).filter_map(page => page.next?.distance)
  [0.0, 1e-6].map(slack => 1 + joins.count(join => join <= distance + slack))
}

// Returns the side trails' indexes in order of leaving.
fn in_leaving_order(path: [Point], options: Options) -> List<Int> {
  List
    .filled_by(options.side_trails.size, index => index)
    .sorted_by(index => model.junctions_of(path, options.side_trails[index])[0].round_to(5))
}

// Returns a main page's stretch, with some side trails.
fn load_of(page: Page, carried: [Int], path: [Point], options: Options) -> List<Point> {
  model.piece_of(path, page.start, page.end)
    + carried.flat_map(index => model.bridged(path, options.side_trails[index]))
}

fn has_margin(page: Page, spots: [Point], options: Options) -> Bool {
  spots.all(spot => model.depth_inside(page.frame, spot) >= options.margin * options.scale - 1e-6)
}

test "all of a side trail is on the page that carries it, or on its own" (shape: Shape, seed: u64) {
  Request { path, options } = branching_sample(shape, seed)
  pages = plan(path, options)
  expect pages.all(page => page.frame.scale == options.scale)
  for page in pages_of(pages, none) {
    expect has_margin(page, load_of(page, page.carries, path, options), options)
  }

  for index, trail in options.side_trails {
    own = pages_of(pages, index)
    expect pages.count(page => page.carries.has(index)) == if own.is_empty() { 1 } else { 0 }
    last = own.last() else continue
    line = model.bridged(path, trail)
    expect own[0].start == 0.0 and last.end.is_near(model.length_of(line), 1e-6)
    for at, page in own {
      expect page.carries == []
        and has_margin(page, model.piece_of(line, page.start, page.end), options)
      expect at == 0 or own[at - 1].end - page.start >= options.overlap
    }
  }
}

test "pages are numbered line by line, and linked only within a line" (shape: Shape, seed: u64) {
  Request { path, options } = branching_sample(shape, seed)
  pages = plan(path, options)
  expect pages
    == pages_of(pages, none)
      + in_leaving_order(path, options).flat_map(index => pages_of(pages, index))
  for at, page in pages {
    expect page.number == at + 1
    line = page.side_trail.map(index => model.bridged(path, options.side_trails[index])) else path
    for (slot, neighbor) in [(page.previous, at - 1), (page.next, at + 1)] {
      is_same_line = pages.get(neighbor) is some(other) and other.side_trail == page.side_trail
      expect (slot is not none) == is_same_line
      mark = slot else continue
      expect mark.page == neighbor + 1
      expect (page.frame.to_ground(mark.at) - model.place_at(line, mark.distance)).length() < 1e-6
      heading = model.heading_on_ground(page.frame, mark.heading)
      expect model.is_right_heading(line, options, mark.distance, heading)
    }
  }
}

test "with no legend, each line is planned as it would be alone" (shape: Shape, seed: u64) {
  Request { path, options } = branching_sample(shape, seed)
  pages = plan(path, Options { ..options, legend: none })
  bare = Options { ..options, legend: none, side_trails: [] }
  expect pages_of(pages, none).map(page => (page.start, page.end, page.frame.rotation))
    == plan(path, bare).map(page => (page.start, page.end, page.frame.rotation))

  for index, trail in options.side_trails {
    own = pages_of(pages, index)
    if own.is_empty() { continue }
    line = model.bridged(path, trail)
    alone = plan(line, bare)
    expect own.size == alone.size

    // The model's bridges are rounded differently.
    if line != trail.points or model.has_doubtful_gap(path, trail) { continue }
    expect own.map(page => (page.start, page.end, page.frame))
      == alone.map(page => (page.start, page.end, page.frame))
  }
}

test "a side trail is carried by the first page that can" (shape: Shape, seed: u64) {
  Request { path, options: given } = branching_sample(shape, seed)
  options = Options { ..given, legend: each(given.legend, none) }
  pages = pages_of(plan(path, options), none)
  var carried = List.filled(pages.size, List<Int>())
  for index in in_leaving_order(path, options) {
    junctions = model.junctions_of(path, options.side_trails[index])
    able = pages
      .filter(page => {
        load = load_of(page, carried[page.number - 1] + [index], path, options)
        turned = Options { ..options, rotations: [page.frame.rotation] }
        junctions.all(distance => includes(page, distance))
          and model.holds(load, turned, slack: 0.0)
          and (page.legend is none or corners.has_corner_beside(load, path, turned))
      })
      .map(page => page.number)

    carrier = pages.first_where(page => page.carries.has(index)) else {
      expect able == []
      continue
    }

    expect junctions.all(distance => includes(carrier, distance) or is_at_edge(carrier, distance))
    expect homes_of(pages, junctions[0]).any(home => {
      carrier.number == home or able.all(number => number != home and number >= carrier.number)
    })

    carried[carrier.number - 1].push(index)
  }

  expect pages.map(page => page.carries) == carried
}

test "with no legend, a main page is centered on all that it holds" (shape: Shape, seed: u64) {
  Request { path, options } = branching_sample(shape, seed)
  for page in pages_of(plan(path, Options { ..options, legend: none }), none) {
    load = load_of(page, page.carries, path, options).map(spot => page.frame.to_paper(spot))
    var low = load[0], high = load[0]
    for spot in load {
      low = low.min(spot)
      high = high.max(spot)
    }

    expect (page.frame.to_ground((low + high) / 2.0) - page.frame.center).length() < 1e-6
  }
}

test "a legend keeps the margin from every trail, and none is lost" (shape: Shape, seed: u64) {
  Request { path, options } = branching_sample(shape, seed)
  lines = options.side_trails.map(trail => model.bridged(path, trail))
  var spots = List<Point>()
  for line in lines + [path] {
    for index in 1..line.size {
      for step in 0..=20 {
        spots.push(line[index - 1].mix(line[index], F64(step) / 20.0))
      }
    }
  }

  for page in plan(path, options) {
    legend = page.legend else {
      line = page.side_trail.map(index => lines[index]) else path
      expect not corners.has_corner_beside(
        model.piece_of(line, page.start, page.end),
        path,
        options,
      )
      continue
    }

    far = legend.at + Point { x: legend.size.width, y: legend.size.height }
    for spot in spots {
      paper = page.frame.to_paper(spot)
      if not (0.0 <= paper.x <= options.page.width and 0.0 <= paper.y <= options.page.height) {
        continue
      }

      expect (paper - paper.max(legend.at).min(far)).length() > options.margin
    }
  }
}

test "each page marks its junctions, in order, and names the right pages" (
  shape: Shape,
  seed: u64,
) {
  Request { path, options } = branching_sample(shape, seed)
  pages = plan(path, options)
  for index, trail in options.side_trails {
    showing = pages.filter(page => page.side_trail == index or page.carries.has(index))
    for end, distance in model.junctions_of(path, trail) {
      target = showing[if end == 0 { 0 } else { showing.size - 1 }].number
      for page in pages {
        named = page.junctions
          .filter(mark => mark.side_trail == index and mark.kind == JunctionKind.all[end])
          .map(mark => mark.page)
        if page.side_trail is none {
          expected: List<Int> = if includes(page, distance) { [target] } else { [] }
          expect named == expected or (is_at_edge(page, distance) and named == [target])
        } else if page.number == target {
          expect named is [home] and homes_of(pages, distance).has(home)
        } else {
          expect named == []
        }
      }
    }
  }

  for page in pages {
    expect page.junctions
      == page.junctions.sorted_by(mark => (mark.distance, mark.side_trail, mark.kind is :rejoins))
  }
}

test "a junction mark is at its junction, and names a page that shows it" (
  shape: Shape,
  seed: u64,
) {
  Request { path, options } = branching_sample(shape, seed)
  pages = plan(path, options)
  for page in pages {
    for mark in page.junctions {
      trail = options.side_trails[mark.side_trail]
      expect mark.distance.is_near(model.junctions_of(path, trail)[Int(mark.kind)], 1e-6)
      junction = model.place_at(path, mark.distance)
      expect (page.frame.to_ground(mark.at) - junction).length() < 1e-6
      expect has_margin(page, [junction], options)
        and has_margin(pages[mark.page - 1], [junction], options)

      if model.has_doubtful_gap(path, trail) { continue }
      line = model.bridged(path, trail)
      along = if mark.kind is :leaves { 0.0 } else { model.length_of(line) }
      heading = model.heading_on_ground(page.frame, mark.heading)
      expect model.is_right_heading(line, options, along, heading)
    }
  }
}
