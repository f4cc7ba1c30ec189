// What the tests use to write a request, and to read its pages.
import routepages { Dimensions, Landmark, Options, Page, Point, SideTrail }

// A sheet of A4 at 1:25,000. The room inside the margins is 6175 by 4000 on the ground.
pub const a4 = Options {
  scale: 25.0,
  page: Dimensions { width: 277.0, height: 190.0 },
  margin: 15.0,
  overlap: 500.0,
}

pub const a4_with_legend = Options { ..a4, legend: Dimensions { width: 60.0, height: 35.0 } }

pub fn point(x: F64, y: F64) -> Point { Point { x, y } }

pub fn east(length: F64) -> List<Point> { [point(0.0, 0.0), point(length, 0.0)] }

// The coordinates are in thousands.
pub fn through(spots: [(Int, Int)]) -> List<Point> {
  spots.map(((x, y)) => point(F64(x), F64(y)) * 1000.0)
}

pub fn hut(x: F64, y: F64) -> SideTrail { SideTrail { points: [point(x, y)] } }

pub fn landmark(x: F64, y: F64, clearance: F64) -> Landmark {
  Landmark { at: point(x, y), clearance }
}

pub fn rounded(spot: Point) -> Point { spot.map(part => part.round_to(4)) }

pub fn center_of(page: Page) -> Point { rounded(page.frame.center) }

pub fn rotations_of(pages: [Page]) -> List<F64> { pages.map(page => page.frame.rotation) }

// Returns each page's start and end, to this many decimal places.
pub fn stretches(pages: [Page], places: Int = 2) -> List<(F64, F64)> {
  pages.map(page => (page.start.round_to(places), page.end.round_to(places)))
}

// Returns the distance of each join, to this many decimal places.
pub fn joins_of(pages: [Page], places: Int = 2) -> List<F64> {
  pages.filter_map(page => page.next?.distance.round_to(places))
}

// Whether no join is too close to a landmark.
pub fn are_joins_clear(pages: [Page]) -> Bool {
  pages.filter_map(page => page.next).all(mark => mark.too_close_to.is_empty())
}
