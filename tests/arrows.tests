// Tries which way the continuation marks and the junction marks point. On these pages, a heading
// looks 100 each way.
import random

import routepages { Options, Page, Point, SideTrail, plan }

import ./helpers { a4, east, point, rounded }

fn plan_with(points: [Point], rejoins: Bool = false) -> List<Page> {
  options = Options { ..a4, side_trails: [SideTrail { points, rejoins }] }
  plan(east(9000.0), options)
}

fn junction_headings(pages: [Page]) -> List<Point> {
  pages[0].junctions.map(mark => rounded(mark.heading))
}

// Returns the distance and the heading of each continuation mark.
fn continuations(pages: [Page]) -> List<(F64, Point)> {
  marks = pages.filter_map(page => page.next) + pages.filter_map(page => page.previous)
  marks.map(mark => (mark.distance.round_to(2), rounded(mark.heading)))
}

test "a small gap doesn't turn a spur's arrow around" {
  pages = plan_with([point(1000.0, -0.01), point(1000.0, 3000.0)])
  expect junction_headings(pages) == [point(0.0, 1.0)]
  expect pages.size == 2 and rounded(pages[0].junctions[0].at) == point(55.0, 35.0002)
}

test "a small gap turns neither arrow of an alternative around" {
  points = [point(2000.0, -3.0), point(2000.0, 1000.0), point(2500.0, 1000.0), point(2500.0, -3.0)]
  pages = plan_with(points, rejoins: true)
  expect junction_headings(pages) == [point(0.0, 1.0), point(0.0, -1.0)]
  expect pages.size == 2
  expect pages[0].junctions.map(mark => rounded(mark.at))
    == [point(95.0, 75.06), point(115.0, 75.06)]
}

test "a step back doesn't turn a continuation arrow around" {
  path = [point(0.0, 0.0), point(4500.5, 0.0), point(4499.5, 0.0), point(9000.0, 0.0)]
  onward = List.filled(2, (4501.0, point(1.0, 0.0)))
  expect continuations(plan(path, a4)) == onward

  turned = plan(path.reversed(), Options { ..a4, rotations: [0.0, 180.0], read_forward: true })
  expect turned.map(page => page.frame.rotation) == [180.0, 180.0]
  expect continuations(turned) == onward
}

test "an arrow looks past a bend, but stops at the end of its line" {
  bent = plan_with([point(1000.0, 0.0), point(1000.0, 50.0), point(2000.0, 50.0)])
  expect junction_headings(bent) == [point(0.7071, 0.7071)]
  short = plan_with([point(1000.0, 0.0), point(1000.0, 40.0), point(1030.0, 40.0)])
  expect junction_headings(short) == [point(0.6, 0.8)]
}

test "where a side trail comes straight back, its arrows follow their own segments" {
  pages = plan_with([point(1000.0, 0.0), point(1000.0, 20.0), point(1000.0, 0.0)], rejoins: true)
  expect junction_headings(pages) == [point(0.0, 1.0), point(0.0, -1.0)]
}

test "rounding doesn't aim an arrow whose line comes back to the same place" {
  pages = plan_with([point(1000.0, 0.0), point(1000.0, 20.0), point(1000.0 + 1e-12, 0.0)])
  expect junction_headings(pages) == [point(0.0, 1.0)]

  // The join is at the spike's tip, to within rounding.
  foot = point(4500.0, 0.0)
  spike = [point(0.0, 0.0), foot, point(4500.0, 100.0), foot, point(9000.0, 0.0)]
  for (distance, heading) in continuations(plan(spike, a4)) {
    expect distance == 4600.0 and heading.abs() == point(0.0, 1.0)
  }
}

// Returns a straight track with a point every 2, each of which is off by up to 3 along either axis.
fn shaky(from: Point, heading: Point, count: Size, edit rng: random.Rng) -> List<Point> {
  List.filled_by(count, index => {
    from + heading * F64(2 * index) + point(rng.float() - 0.5, rng.float() - 0.5) * 6.0
  })
}

test "noise in a track swings no arrow far" (seed: u64, is_carried: Bool) {
  var rng = random.new(seed)
  (eastward, northward) = (point(1.0, 0.0), point(0.0, 1.0))
  path = shaky(Point.zero(), eastward, 4500, edit rng)
  points =
    shaky(eastward * rng.float() * 9000.0, northward, if is_carried { 500 } else { 3000 }, edit rng)
  for page in plan(path, Options { ..a4, side_trails: [SideTrail { points }] }) {
    expect page.junctions.all(mark => mark.heading.dot(northward) > 0.9)
    for slot in [page.previous, page.next] {
      mark = slot else continue
      expect mark.heading.dot(if page.side_trail is none { eastward } else { northward }) > 0.9
    }
  }
}
