// Worked examples of reading forward, as a user of the package sees them.
import routepages { Dimensions, Landmark, Mark, Options, Page, Point, SideTrail, plan }

import ./helpers { a4, a4_with_legend, center_of, east, point, rotations_of, rounded }

const usual = Options { ..a4, rotations: [0.0, 90.0, -90.0, 180.0], read_forward: true }
const off = Options { ..usual, read_forward: false }
const with_legend = Options { ..usual, legend: a4_with_legend.legend }
const origin = point(0.0, 0.0)
const right = point(1.0, 0.0)
const up = point(0.0, 1.0)

fn west(length: F64) -> List<Point> { east(length).reversed() }

// Returns a mark's place and heading, and the page that it names.
fn summary(slot: Mark?) -> (Point, Point, Int) {
  mark = slot else panic("a mark is missing")
  (rounded(mark.at), mark.heading, mark.page)
}

fn junctions(page: Page) -> List<(Point, Point, Int)> {
  page.junctions.map(mark => (rounded(mark.at), mark.heading, mark.page))
}

expect not Options { scale: 1.0, page: usual.page }.read_forward

test "a route that runs west has its pages and their marks turned" {
  pages = plan(west(9000.0), usual)
  expect rotations_of(pages) == [180.0, 180.0]
  expect pages.map(center_of) == [point(5912.5, 0.0), point(3087.5, 0.0)]
  expect summary(pages[0].next) == (point(195.0, 95.0), right, 2)
  expect summary(pages[1].previous) == (point(82.0, 95.0), right, 1)
}

test "with read_forward off, a route that runs west reads backward" {
  pages = plan(west(9000.0), off)
  expect rotations_of(pages) == [0.0, 0.0]
  expect summary(pages[0].next) == (point(82.0, 95.0), -right, 2)
}

test "reading forward doesn't change a route that runs east" {
  expect plan(east(9000.0), usual) == plan(east(9000.0), off)
}

test "a route that runs south reads up one page and across the next" {
  south = [point(0.0, 9000.0), origin]
  expect rotations_of(plan(south, off)) == [0.0, 90.0]
  pages = plan(south, usual)
  expect rotations_of(pages) == [180.0, -90.0]
  expect summary(pages[0].next) == (point(138.5, 151.5), up, 2)
  expect summary(pages[1].previous) == (point(38.5, 95.0), right, 1)
}

test "the longer direction decides if a page is backward, and a tie goes across the page" {
  (end, rotation) = each(
    (point(-1000.0, 1000.0), 180.0),
    (point(1000.0, -1000.0), 0.0),
    (point(-999.0, 1000.0), 0.0),
    (point(999.0, -1000.0), 180.0),
  )

  expect rotations_of(plan([origin, end], usual)) == [rotation]
}

test "a page is backward by the ends of its stretch, and not by its marks" {
  pages = plan([origin, point(9000.0, 0.0), point(9000.0, 1000.0), point(0.0, 1000.0)], usual)
  expect rotations_of(pages) == [0.0, 0.0, 180.0]
  expect (pages[1].start.round_to(2), pages[1].end.round_to(2)) == (2825.0, 16175.0)
  expect summary(pages[1].next) == (point(82.0, 115.0), -right, 3)
  expect summary(pages[2].previous) == (point(82.0, 95.0), right, 2)
}

test "a loop isn't backward, and nor is a single point" {
  path: List<Point> =
    each([origin, point(-2000.0, 0.0), point(-2000.0, -1000.0), origin], [point(5.0, 5.0)])
  expect rotations_of(plan(path, usual)) == [0.0]
}

test "junction marks turn with their pages, and a side trail's page goes by that trail" {
  side_trails =
    [point(8000.0, 3000.0), point(1000.0, -5000.0)].map(hut => SideTrail { points: [hut] })
  pages = plan(west(9000.0), Options { ..usual, side_trails })
  expect rotations_of(pages) == [180.0, 180.0, -90.0]
  expect center_of(pages[0]) == point(5912.5, 1500.0) and pages[0].carries == [0]
  expect pages[2].side_trail == 1
  expect junctions(pages[0]) == [(point(55.0, 155.0), -up, 1)]
  expect junctions(pages[1]) == [(point(222.0, 95.0), up, 3)]
  expect junctions(pages[2]) == [(point(38.5, 95.0), right, 2)]
}

test "the legend takes the first clear corner of the turned page" {
  landmarks: List<Landmark> = [Landmark { at: point(200.0, 2000.0), clearance: 0.0 }]
  (plain, crowded) =
    (plan(west(6000.0), with_legend), plan(west(6000.0), Options { ..with_legend, landmarks }))
  expect rotations_of(plain) == [180.0] and plain.map(center_of) == [point(3000.0, 0.0)]
  expect plain[0].legend?.corner == :bottom_right
  expect crowded.size == 1 and crowded[0].frame == plain[0].frame
  expect crowded[0].legend?.corner == :bottom_left
}

test "a page stays backward if the rotation that it needs isn't allowed" {
  allowed: List<F64> = each([0.0], [0.0, 90.0, -90.0], [0.0, 179.999999])
  expect plan(west(9000.0), Options { ..usual, rotations: allowed })
    == plan(west(9000.0), Options { ..off, rotations: allowed })

  // That doesn't stop another page from turning.
  south = [point(0.0, 9000.0), origin]
  expect rotations_of(plan(south, Options { ..usual, rotations: [0.0, 90.0, -90.0] }))
    == [0.0, -90.0]
}

test "a page takes the first half turn in the list, as it's written there" {
  opposite = each(-180.0, 540.0)
  options = Options { ..usual, rotations: [0.0, opposite, 180.0] }
  expect rotations_of(plan(west(1000.0), options)) == [opposite]
}

test "a half turn counts though rounding leaves it inexact" {
  for tenths in -899..=899 {
    rotation = F64(tenths) * 0.1
    for opposite in [rotation + 180.0, rotation - 180.0, F64(tenths + 1800) * 0.1] {
      path = [origin, point(-rotation.to_radians().cos(), -rotation.to_radians().sin())]
      expect rotations_of(plan(path, Options { ..usual, rotations: [rotation, opposite] }))
        == [opposite]
    }
  }
}

test "rounding doesn't make a page backward, but a slightly larger difference does" {
  (gap, rotation) = each((1e-11, 0.0), (1e-8, 180.0))
  almost_loop = [origin, point(0.0, 1000.0), point(-gap, 0.0)]
  almost_tie = [origin, point(1000.0, -1000.0 - gap)]
  expect rotations_of(plan(each(almost_loop[..], almost_tie[..]), usual)) == [rotation]
}

test "a side trail's loop isn't backward, though its route has far coarser rounding" {
  points: List<Point> = [point(0.0, 1e-9), point(0.0, 5000.0), origin]
  options = Options { ..usual, side_trails: [SideTrail { points }] }
  pages = plan([point(-1e5, 0.0), point(100.0, 0.0)], options)
  own = pages.filter(page => page.side_trail == 0)
  expect rotations_of(own) == [90.0]
}

test "the middle page of a route that comes back the same way isn't backward" {
  // Over this many points, rounding makes the way back measure a little different.
  step = point(0.41, 0.041) * each(1.0, -1.0)
  way_out = List.filled_by(20_000, index => step * F64(index))
  pages = plan(way_out + way_out.reversed(), usual)
  expect pages.size == 3 and pages[1].frame.rotation == 0.0
}

test "a tie in direction is still a tie where the search has left a join a little short" {
  // Page 1 ends 4,000 to the left and 4,000 up, less a billionth or so across.
  options = Options { ..usual, page: Dimensions { width: 190.0, height: 190.0 } }
  pages = plan([origin, point(0.0, 4000.0), point(-6000.0, 4000.0)], options)
  expect pages[0].end.round_to(2) == 8000.0 and pages[0].frame.rotation == 180.0
}

test "a page turns and keeps its legend, however close a call its only corner is" {
  // The legend is as wide as the page. One landmark blocks the top, and this finds how near the
  // other can come to the bottom before the page has to slide.
  rotation = F64(each(1..40)) * 2.1
  axis = point(rotation.to_radians().cos(), rotation.to_radians().sin())
  path = [axis * 1000.0, axis * -1000.0]
  var options = Options {
    ..off,
    rotations: [rotation, rotation + 180.0],
    legend: Dimensions { width: 277.0, height: 35.0 },
  }

  var clear = -1000.0, blocked = -1200.0
  for _ in 0..60 {
    middle = (clear + blocked) / 2.0
    options.landmarks = [point(0.0, 2000.0), point(700.0, middle)].map(spot => Landmark {
      at: spot.rotate(axis),
      clearance: 0.0,
    })

    before = plan(path, options)[0]
    after = plan(path, Options { ..options, read_forward: true })[0]
    expect after.frame.rotation == rotation + 180.0 and after.legend?.size == before.legend?.size
    if before.legend is not none and before.frame.center.length() < 1e-6 {
      // At this width, the two top corners are the same place.
      expect after.legend?.at == point(0.0, 155.0)
      clear = middle
    } else {
      blocked = middle
    }
  }

  expect clear.is_near(-1125.0, 1e-6)
}
