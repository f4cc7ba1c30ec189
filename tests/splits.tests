// Worked examples of lines that have a page split for its legend.
import routepages { Landmark, Options, Page, Point, SideTrail, plan }

import ./helpers {
  a4_with_legend, are_joins_clear, joins_of, landmark, rotations_of, stretches, through,
}

// Whether there are this many pages, each with a legend, whose overlaps are equal and at least 500.
fn is_sound(pages: [Page], count: Int) -> Bool {
  overlaps = List.filled_by(pages.size - 1, at => pages[at].end - pages[at + 1].start)
  pages.size == count
    and pages.all(page => page.legend is not none)
    and overlaps.all(overlap => overlap >= 500.0 and overlap.is_near(overlaps[0], 1e-6))
}

const zigzag: List<Point> = through([(0, 0), (-1, 4), (-6, 3), (-2, 6), (0, 6), (-5, 7)])

test "a page goes if its neighbors have legends and share the overlap" {
  pages = plan(zigzag, a4_with_legend)
  expect is_sound(pages, 2)
  expect plan(zigzag, Options { ..a4_with_legend, max_pages: 2 }) == pages
}

test "a spare page stays if the new join would be too close to a landmark" {
  pages = plan(zigzag, Options { ..a4_with_legend, landmarks: [landmark(-5200.0, 3600.0, 900.0)] })
  expect is_sound(pages, 3) and are_joins_clear(pages)
}

test "a side trail's spare page goes too, before the page limit and reading forward" {
  options = Options { ..a4_with_legend, max_pages: 3, side_trails: [SideTrail { points: zigzag }] }
  pages = plan([zigzag[0]], options)
  expect pages.map(page => page.side_trail) == [none, some(0), some(0)]
  expect stretches(pages[1..], places: 1) == [(0.0, 10888.8), (9612.5, 21321.1)]
  expect pages[1].legend?.corner == :bottom_left and pages[2].legend?.corner == :top_right

  turned = plan([zigzag[0]], Options { ..options, rotations: [0.0, 180.0], read_forward: true })
  expect rotations_of(turned) == [0.0, 180.0, 0.0] and turned[1].legend?.corner == :top_right
}

const hook: List<Point> = through([(0, 0), (-1, -4), (-7, -5), (-7, -1)])

test "a join moves clear of a landmark once a split gives it the room" {
  options = Options { ..a4_with_legend, landmarks: [landmark(-900.0, -3700.0, 500.0)] }
  pages = plan(hook, options)
  expect is_sound(pages, 3) and are_joins_clear(pages)
  expect pages[0].next?.distance.round_to(1) == 3308.4

  [first, _] = plan(hook, Options { ..options, legend: none }) else panic("not two pages")
  expect first.next?.distance.round_to(1) == 3685.2 and first.next?.too_close_to == [0]
}

test "a later join makes way for one that's leaving a landmark, and stays clear" {
  // The split puts the joins at 17,327.5 and 22,208.6, and the first is too close.
  path = through([(0, 0), (6, 3), (6, -1), (3, 2), (1, -4), (7, -3)])
  landmarks: List<Landmark> = [landmark(2200.0, -500.0, 1000.0), landmark(1900.0, -1400.0, 800.0)]
  pages = plan(path, Options { ..a4_with_legend, landmarks })
  expect is_sound(pages, 3) and are_joins_clear(pages)
  expect joins_of(pages, places: 1) == [16576.0, 20292.4]
}

test "an earlier join makes way for one that's leaving a landmark, and stays clear" {
  // The split puts the joins at 6,212.4 and 12,041, and the second is too close.
  path = through([(0, 0), (5, 0), (0, -2), (1, -7), (6, -3), (1, -3)])
  landmarks: List<Landmark> = [landmark(0.0, -2200.0, 1000.0), landmark(300.0, -3400.0, 900.0)]
  pages = plan(path, Options { ..a4_with_legend, landmarks })
  expect is_sound(pages, 3) and are_joins_clear(pages)
  expect joins_of(pages, places: 1) == [6680.6, 12716.6]
}

test "split pages don't turn to keep overlap that wasn't asked for" {
  path = through([(0, 0), (6, -6), (10, -6), (10, -12), (6, -11)])
  pages = plan(path, Options { ..a4_with_legend, rotations: [0.0, 90.0] })
  expect is_sound(pages, 4)
  expect rotations_of(pages) == [0.0, 0.0, 0.0, 0.0]
}
