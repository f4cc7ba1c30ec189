// The example in README.md, which first_guide.tests keeps the same.
import routepages { Dimensions, Landmark, Options, Point, SideTrail }

fn main() {
  // These are in meters, on a flat plane with y up. Project latitudes and longitudes first.
  trail = [
    Point { x: 0.0, y: 0.0 },
    Point { x: 9000.0, y: 1000.0 },
    Point { x: 11000.0, y: 9000.0 },
  ]
  options = Options {
    scale: 25.0,  // That's 25 m to the millimeter, or 1:25,000.
    page: Dimensions { width: 277.0, height: 190.0 },
    margin: 15.0,
    overlap: 500.0,
    rotations: [0.0, 90.0],
    landmarks: [Landmark { at: Point { x: 5400.0, y: 600.0 }, clearance: 300.0 }],
    legend: Dimensions { width: 60.0, height: 35.0 },
    side_trails: [SideTrail { points: [Point { x: 1000.0, y: 2500.0 }] }],  // This is a hut.
  }

  for page in routepages.plan(trail, options) {
    Console.print("Page {page.number} shows {page.start.round()} to {page.end.round()} m")
    Console.print("  It's turned {page.frame.rotation} degrees")
    if page.legend is some(legend) { Console.print("  Its legend is at the {legend.corner.name}") }
    for mark in page.junctions {
      Console.print("  Side trail {mark.side_trail} {mark.kind.name}: see page {mark.page}")
    }

    if page.next is some(mark) {
      Console.print("  It continues on {mark.page} at {mark.at.x.round()}, {mark.at.y.round()} mm")
    }
  }
}
