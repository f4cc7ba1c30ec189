// Worked examples of the limits that README.md warns of.
import routepages { Dimensions, Options, Page, Point, SideTrail, plan, rotations_within }

import ./helpers {
  a4, a4_with_legend, center_of, east, hut, landmark, point, rotations_of, stretches, through,
}
import ./model

// Describes each of a side trail's junction marks, in the order of the pages.
fn marks_of(pages: [Page], side_trail: Int) -> List<Text> {
  pages.flat_map(page => {
    page.junctions
      .filter(mark => mark.side_trail == side_trail)
      .map(mark => "{page.number} to {mark.page}: {mark.kind.name} at {mark.distance.round_to(1)}")
  })
}

test "the main route keeps no turn in order to carry a side trail" {
  path = through([(0, 0), (4, 0), (4, -5), (-2, -7), (-8, -2)])
  options = Options {
    ..a4_with_legend,
    rotations: [0.0, 90.0],
    side_trails: [hut(2900.0, -6400.0)],
  }

  pages = plan(path, options)
  expect pages.map(page => page.side_trail) == [none, none, none, none, some(0)]
  expect rotations_of(pages[..4]) == [0.0, 0.0, 0.0, 0.0]
  expect pages.all(page => page.carries == [] and page.legend is not none)
  expect stretches(pages, places: 1)[4] == (0.0, 980.3)
  expect marks_of(pages, 0) == ["2 to 5: leaves at 10486.3", "5 to 2: leaves at 10486.3"]
}

test "overlap that wasn't asked for can cost a side trail a page" {
  pages = plan(east(9000.0), Options { ..a4, side_trails: [hut(-500.0, 300.0)] })
  expect stretches(pages, places: 1) == [(0.0, 6175.0), (2825.0, 9000.0), (0.0, 583.1)]
  expect pages[2].side_trail == 0 and center_of(pages[2]) == point(-250.0, 150.0)
  expect marks_of(pages, 0) == ["1 to 3: leaves at 0", "3 to 1: leaves at 0"]
}

test "a junction at the very end of a stretch can cost a side trail a page" {
  (x, count) = each((6175.0, 3), (6174.999, 2))
  points = through([(2, 0), (2, 1)]) + [point(x, 1000.0), point(x, 0.0)]
  options = Options { ..a4, side_trails: [SideTrail { points, rejoins: true }] }
  expect plan(east(9000.0), options).size == count
}

fn loop_with_alternative_to(end: Point) -> List<Page> {
  path = through([(0, 0), (15, 0), (15, 9), (0, 9), (0, 0)])
  points: List<Point> = [point(0.0, 1500.0), point(-500.0, 700.0), end]
  plan(path, Options { ..a4, side_trails: [SideTrail { points, rejoins: true }] })
}

test "on a loop, an alternative that ends exactly at the finish rejoins at the start" {
  pages = loop_with_alternative_to(point(0.0, 0.0))
  expect pages.size == 10 and pages[9].side_trail == 0
  expect marks_of(pages[9..], 0) == ["10 to 1: rejoins at 0", "10 to 9: leaves at 46500"]
}

test "on a loop, an alternative that ends just short of the finish rejoins there" {
  pages = loop_with_alternative_to(point(0.0, 1.0))
  expect pages.size == 9 and pages[8].carries == [0]
  expect marks_of(pages, 0) == ["9 to 9: leaves at 46500", "9 to 9: rejoins at 47999"]
}

test "a hut is bridged to the main route, however near it is to another side trail" {
  alternative = SideTrail { points: through([(2, 0), (2, 9), (15, 9), (15, 0)]), rejoins: true }
  pages = plan(east(20000.0), Options { ..a4, side_trails: [alternative, hut(8000.0, 9100.0)] })
  expect pages.map(page => page.side_trail)
    == List.filled<Int?>(4, none) + List.filled(7, some(0)) + List.filled(3, some(1))
  expect pages[13].end.round_to(1) == 9100.0
  expect marks_of(pages, 1) == ["2 to 12: leaves at 8000", "12 to 2: leaves at 8000"]
}

test "a legend's slide can leave landmarks on no page" {
  landmarks = [2000.0, -2000.0].flat_map(y => [200.0, 5800.0].map(x => landmark(x, y, 0.0)))
  [plain] = plan(east(6000.0), Options { ..a4, landmarks }) else panic("not one page")
  expect center_of(plain) == point(3000.0, 0.0)
  expect landmarks.all(spot => model.depth_inside(plain.frame, spot.at) > 0.0)

  [slid] = plan(east(6000.0), Options { ..a4_with_legend, landmarks }) else panic("not one page")
  expect center_of(slid) == point(3000.0, 1000.0) and slid.legend?.corner == :bottom_right
  expect landmarks.map(spot => model.depth_inside(slid.frame, spot.at) > 0.0)
    == [true, true, false, false]
}

test "a legend along a whole edge can double the pages" {
  path = through([(0, 0), (100, 50)])
  expect plan(path, a4).size == 18
  pages = plan(path, Options { ..a4, legend: Dimensions { width: 277.0, height: 40.0 } })
  expect pages.size == 36 and pages.all(page => page.legend is not none)
}

test "a step that doesn't divide 180 can leave a page backward" {
  (step, rotation) = each((8.0, 32.0), (4.0, -148.0))
  options = Options { ..a4, rotations: rotations_within(180.0, step), read_forward: true }
  expect rotations_of(plan(east(7000.0).reversed(), options)) == [rotation]
}
