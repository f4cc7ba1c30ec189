// Worked examples of side trails, as a user of the package sees them.
import routepages { Dimensions, Options, Page, Point, SideTrail, plan }

// The room inside the margins is 6175 by 4000 on the ground.
const usual = Options {
  scale: 25.0,
  page: Dimensions { width: 277.0, height: 190.0 },
  margin: 15.0,
  overlap: 500.0,
}

const with_legend = Options { ..usual, legend: Dimensions { width: 60.0, height: 35.0 } }

fn point(x: F64, y: F64) -> Point { Point { x, y } }

fn east(length: F64) -> List<Point> { [point(0.0, 0.0), point(length, 0.0)] }

fn hut(x: F64, y: F64) -> SideTrail { SideTrail { points: [point(x, y)] } }

fn spur(x: F64, y: F64) -> SideTrail { SideTrail { points: [point(x, 0.0), point(x, y)] } }

// At the usual length, the main route's pages show 0 to 6175 and 2825 to 9000, and join at 4500.
fn guide(side_trails: [SideTrail], options: Options = usual, length: F64 = 9000.0) -> List<Page> {
  plan(east(length), Options { ..options, side_trails })
}

fn rounded(spot: Point) -> Point { spot.map(part => part.round_to(4)) }

fn center_of(page: Page) -> Point { rounded(page.frame.center) }

test "a main page's legend keeps off a side trail, and off its bridge" {
  expect guide([], with_legend, 6000.0)[0].legend?.corner == :bottom_right
  pages = guide([each(spur(5500.0, -5000.0), hut(5500.0, -5000.0))], with_legend, 6000.0)
  expect center_of(pages[0]) == point(3000.0, 0.0)
  expect pages[0].legend?.corner == :bottom_left
}

test "it keeps off one that leaves from another page" {
  points: List<Point> = [point(8000.0, -2000.0), point(5500.0, -2000.0)]
  pages = guide([SideTrail { points }, hut(8500.0, 100.0), hut(7000.0, 100.0)], with_legend)
  expect pages[0].legend?.corner == :bottom_left
}
