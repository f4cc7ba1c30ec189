// Worked examples of side trails, as a user of the package sees them.
import routepages { Dimensions, Options, Page, Point, SideTrail, plan }

// The room inside the margins is 6175 by 4000 on the ground.
const usual = Options {
  scale: 25.0,
  page: Dimensions { width: 277.0, height: 190.0 },
  margin: 15.0,
  overlap: 500.0,
}

const with_legend = Options { ..usual, legend: Dimensions { width: 60.0, height: 35.0 } }

fn point(x: F64, y: F64) -> Point { Point { x, y } }

fn east(length: F64) -> List<Point> { [point(0.0, 0.0), point(length, 0.0)] }

fn hut(x: F64, y: F64) -> SideTrail { SideTrail { points: [point(x, y)] } }

fn spur(x: F64, y: F64) -> SideTrail { SideTrail { points: [point(x, 0.0), point(x, y)] } }

// At the usual length, the main route's pages show 0 to 6175 and 2825 to 9000, and join at 4500.
fn guide(side_trails: [SideTrail], options: Options = usual, length: F64 = 9000.0) -> List<Page> {
  plan(east(length), Options { ..options, side_trails })
}

fn rounded(spot: Point) -> Point { spot.map(part => part.round_to(4)) }

fn center_of(page: Page) -> Point { rounded(page.frame.center) }

// Returns each page's start and end, to the nearest hundredth.
fn stretches(pages: [Page]) -> List<(F64, F64)> {
  pages.map(page => (page.start.round_to(2), page.end.round_to(2)))
}

test "a hut that's on the main route is refused" {
  expect guide([hut(1000.0, 0.0)]) fails :side_trail_without_length(0)
}

test "a main page's legend keeps off a side trail, and off its bridge" {
  expect guide([], with_legend, 6000.0)[0].legend?.corner == :bottom_right
  pages = guide([each(spur(5500.0, -5000.0), hut(5500.0, -5000.0))], with_legend, 6000.0)
  expect center_of(pages[0]) == point(3000.0, 0.0)
  expect pages.map(page => page.side_trail) == [none, some(0), some(0)]
  expect pages.filter_map(page => page.legend?.corner)
    == [:bottom_left, :bottom_right, :bottom_right]
}

test "it keeps off one that leaves from another page" {
  points: List<Point> = [point(8000.0, -2000.0), point(5500.0, -2000.0)]
  pages = guide([SideTrail { points }, hut(8500.0, 100.0), hut(7000.0, 100.0)], with_legend)
  expect pages[0].legend?.corner == :bottom_left
}

test "a side trail's legend keeps off the main route, and off other side trails" {
  north = spur(5500.0, 5000.0)
  expect guide([north], with_legend, 6000.0)[1].legend?.corner == :bottom_right
  expect guide([north], with_legend)[2].legend?.corner == :top_right
  expect guide([north, spur(8000.0, 5000.0)], with_legend)[2].legend?.corner == :top_left
}

const long_spurs: List<SideTrail> = [spur(8000.0, 7000.0), spur(1000.0, -4100.0)]

test "side trails' own pages come after the main route's, in order of leaving" {
  pages = guide(long_spurs)
  expect pages.map(page => page.number) == [1, 2, 3, 4, 5, 6]
  expect pages.map(page => page.side_trail) == [none, none, some(1), some(1), some(0), some(0)]
  expect stretches(pages[2..]) == [(0.0, 4000.0), (100.0, 4100.0), (0.0, 4000.0), (3000.0, 7000.0)]
  expect pages.map(page => page.next?.page) == [some(2), none, some(4), none, some(6), none]
  expect pages.map(page => page.previous?.page) == [none, some(1), none, some(3), none, some(5)]
}

test "max_pages counts the side trails' pages" {
  expect guide(long_spurs, Options { ..usual, max_pages: 6 }).size == 6
  expect guide(long_spurs, Options { ..usual, max_pages: 5 }) fails :too_many_pages(5)
  expect guide(long_spurs, Options { ..usual, max_pages: 2 }) fails :too_many_pages(2)
}

test "max_pages stops the search along a side trail" {
  // Going on would end in a different problem, at the bend.
  bent = SideTrail { points: [point(15000.0, 0.0), point(15000.0, 9000.0)] }
  wide = Options { ..usual, overlap: 4500.0 }
  expect guide([bent], wide) fails :side_trail_overlap_too_long(0, _)
  expect guide([bent], Options { ..wide, max_pages: 4 }) fails :too_many_pages(4)
}

test "a side trail whose own pages can't hold the overlap is named" {
  trails = [hut(8000.0, 100.0), spur(1000.0, 9000.0)]
  expect guide(trails, Options { ..usual, overlap: 4500.0 }) fails :side_trail_overlap_too_long(
    1,
    _,
  )
  expect guide(trails, Options { ..usual, overlap: 7000.0 }) fails :overlap_too_long(_)
}
