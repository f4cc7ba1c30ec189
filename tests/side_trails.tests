// Worked examples of side trails, as a user of the package sees them.
import routepages { Dimensions, Options, Page, Point, SideTrail, plan }

import ./helpers { a4, a4_with_legend, center_of, east, hut, point, rounded, stretches }

fn spur(x: F64, y: F64) -> SideTrail { SideTrail { points: [point(x, 0.0), point(x, y)] } }

// At the default length, the main route's pages show 0 to 6175 and 2825 to 9000, and join at 4500.
fn guide(side_trails: [SideTrail], options: Options = a4, length: F64 = 9000.0) -> List<Page> {
  plan(east(length), Options { ..options, side_trails })
}

test "a hut that's on the main route is refused" {
  expect guide([hut(1000.0, 0.0)]) fails :side_trail_without_length(0)
}

test "a main page's legend keeps off a side trail, and off its bridge" {
  expect guide([], a4_with_legend, 6000.0)[0].legend?.corner == :bottom_right
  pages = guide([each(spur(5500.0, -5000.0), hut(5500.0, -5000.0))], a4_with_legend, 6000.0)
  expect center_of(pages[0]) == point(3000.0, 0.0)
  expect pages.map(page => page.side_trail) == [none, some(0), some(0)]
  expect pages.filter_map(page => page.legend?.corner)
    == [:bottom_left, :bottom_right, :bottom_right]
}

test "a legend keeps off a side trail that leaves from another page" {
  points: List<Point> = [point(8000.0, -2000.0), point(5500.0, -2000.0)]
  pages = guide([SideTrail { points }, hut(8500.0, 100.0), hut(7000.0, 100.0)], a4_with_legend)
  expect pages[0].legend?.corner == :bottom_left
}

test "a side trail's legend keeps off the main route, and off other side trails" {
  north = spur(5500.0, 5000.0)
  expect guide([north], a4_with_legend, 6000.0)[1].legend?.corner == :bottom_right
  expect guide([north], a4_with_legend)[2].legend?.corner == :top_right
  expect guide([north, spur(8000.0, 5000.0)], a4_with_legend)[2].legend?.corner == :top_left
}

const long_spurs: List<SideTrail> = [spur(8000.0, 7000.0), spur(1000.0, -4100.0)]

test "side trails' own pages come after the main route's, in order of leaving" {
  pages = guide(long_spurs)
  expect pages.map(page => page.number) == [1, 2, 3, 4, 5, 6]
  expect pages.map(page => page.side_trail) == [none, none, some(1), some(1), some(0), some(0)]
  expect stretches(pages[2..]) == [(0.0, 4000.0), (100.0, 4100.0), (0.0, 4000.0), (3000.0, 7000.0)]
  expect pages.map(page => page.next?.page) == [some(2), none, some(4), none, some(6), none]
  expect pages.map(page => page.previous?.page) == [none, some(1), none, some(3), none, some(5)]
}

test "max_pages counts the side trails' pages" {
  expect guide(long_spurs, Options { ..a4, max_pages: 6 }).size == 6
  expect guide(long_spurs, Options { ..a4, max_pages: 5 }) fails :too_many_pages(5)
  expect guide(long_spurs, Options { ..a4, max_pages: 2 }) fails :too_many_pages(2)
}

test "max_pages stops the search along a side trail" {
  // Going on would end in a different problem, at the bend.
  bent = SideTrail { points: [point(15000.0, 0.0), point(15000.0, 9000.0)] }
  wide = Options { ..a4, overlap: 4500.0 }
  expect guide([bent], wide) fails :side_trail_overlap_too_long(0, _)
  expect guide([bent], Options { ..wide, max_pages: 4 }) fails :too_many_pages(4)
}

test "a side trail whose own pages can't hold the overlap is named" {
  trails = [hut(8000.0, 100.0), spur(1000.0, 9000.0)]
  expect guide(trails, Options { ..a4, overlap: 4500.0 }) fails :side_trail_overlap_too_long(1, _)
  expect guide(trails, Options { ..a4, overlap: 7000.0 }) fails :overlap_too_long(_)
}

fn loads(pages: [Page]) -> List<List<Int>> { pages.map(page => page.carries) }

test "a main page moves to carry a side trail, and its continuation mark moves on the paper" {
  pages = guide([hut(1000.0, 3000.0)])
  expect loads(pages) == [[0], []] and center_of(pages[0]) == point(3087.5, 1500.0)
  expect pages[0].next.map(mark => rounded(mark.at)) == point(195.0, 35.0)
  expect pages[1] == guide([])[1]
}

const rivals: List<SideTrail> = [spur(2000.0, -3000.0), spur(1000.0, 3000.0)]

test "the side trail that leaves first gets the room, or else the one that's listed first" {
  pages = guide(rivals)
  expect loads(pages) == [[1], [], []]
  expect pages[2].side_trail == 0 and center_of(pages[2]) == point(2000.0, -1500.0)
  expect pages[1].next is none and pages[2].previous is none
  expect loads(guide([hut(1000.0, -3000.0), hut(1000.0, 3000.0)])) == [[0], [], []]
}

test "a page carries as many as fit, exactly, and is centered on them all" {
  pages = guide([hut(2000.0, 3000.0), hut(1500.0, -1000.0), hut(2500.0, -1000.001)])
  expect loads(pages) == [[1, 0], [], []] and center_of(pages[0]) == point(3087.5, 1000.0)
}

const in_overlap: List<SideTrail> = [hut(5000.0, 3000.0), hut(5500.0, -3000.0)]

test "a side trail is offered to its home first, and then to another page that has its junction" {
  pages = guide(in_overlap)
  expect loads(pages) == [[1], [0]] and center_of(pages[0]) == point(3087.5, -1500.0)
}

test "after its home, a side trail is offered to the other pages in order" {
  // The three pages start at 0, 1412.5 and 2825, and the last is the home of 6000.
  trails = [hut(6000.0, 3000.0), hut(6000.0, -3000.0)]
  expect loads(guide(trails, Options { ..a4, overlap: 4000.0 })) == [[1], [], [0]]
}

test "a junction that's on a join has the later page as its home" {
  unit = F64(each(1..40)) / 10.0
  options = Options { ..a4, scale: 25.0 * unit, overlap: 500.0 * unit }
  expect loads(guide([hut(4500.0 * unit, 100.0)], options, 9000.0 * unit)) == [[], [0]]
  expect loads(guide([hut(4499.999 * unit, 100.0)], options, 9000.0 * unit)) == [[0], []]
}

fn bypass(from: F64, to: F64) -> SideTrail {
  SideTrail {
    points: [point(from, 0.0), point(from, 1000.0), point(to, 1000.0), point(to, 0.0)],
    rejoins: true,
  }
}

test "a side trail that rejoins is carried only by a page that has both of its junctions" {
  pages = guide([bypass(2000.0, 7000.0)])
  expect loads(pages) == [[], [], []] and center_of(pages[2]) == point(4500.0, 500.0)
  expect loads(guide([each(bypass(3000.0, 7000.0), bypass(7000.0, 3000.0))])) == [[], [0]]
}

const out_and_back: List<Point> = east(9000.0) + [point(0.0, 0.0)]

test "on a route that comes back the same way, a side trail is carried on the way out" {
  pages = plan(out_and_back, Options { ..a4, side_trails: [hut(1000.0, 500.0)] })
  expect loads(pages) == [[0], [], []] and center_of(pages[0]) == point(3087.5, 250.0)
}

const with_turn = Options { ..a4, rotations: [0.0, 90.0] }

test "a main page doesn't turn to carry a side trail" {
  pages = guide([hut(1000.0, 5000.0)], with_turn, 3000.0)
  expect loads(pages) == [[], []] and pages.map(page => page.frame.rotation) == [0.0, 90.0]
  expect stretches(pages) == [(0.0, 3000.0), (0.0, 5000.0)]
}

test "a page that carries a side trail slides for its legend" {
  // The legend takes 1000 of the room's height.
  strip = Options { ..a4, legend: Dimensions { width: 277.0, height: 40.0 } }
  pages = guide([hut(1000.0, 2500.0)], strip, 3000.0)
  expect loads(pages) == [[0]] and center_of(pages[0]) == point(1500.0, 1625.0)
  expect pages[0].legend?.corner == :top_right
}

test "a page that would lose its legend carries no side trail, but one that has none does" {
  strip = Options { ..a4, legend: Dimensions { width: 277.0, height: 40.0 } }
  pages = guide([hut(1000.0, 3500.0)], strip, 3000.0)
  expect pages[0].carries == [] and pages[0].legend is not none
  expect loads(guide([hut(1000.0, 3500.0)], Options { ..a4, legend: a4.page }, 3000.0)) == [[0]]
}

test "a side trail that's carried needs neither a page nor room for the overlap" {
  options = Options { ..a4, overlap: 7000.0, max_pages: 1 }
  expect loads(guide([hut(1000.0, 3000.0)], options, 3000.0)) == [[0]]
}

// Describes each of a page's junction marks.
fn marks_on(page: Page) -> List<Text> {
  page.junctions.map(mark => {
    "{mark.side_trail} {mark.kind.name} at {mark.distance.round_to(4)}: "
      + "{pair_for(mark.at)} heading {pair_for(mark.heading)}, page {mark.page}"
  })
}

// Adding 0 turns -0 into 0.
fn pair_for(spot: Point) -> Text { "({rounded(spot).x + 0.0}, {rounded(spot).y + 0.0})" }

fn pages_named(pages: [Page]) -> List<List<Int>> {
  pages.map(page => page.junctions.map(mark => mark.page))
}

test "the mark for a side trail that's carried names the page that carries it" {
  pages = guide([hut(1000.0, 3000.0)])
  expect marks_on(pages[0]) == ["0 leaves at 1000: (55, 35) heading (0, 1), page 1"]
  expect pages[1].junctions == []
}

test "a side trail's own page and its junction's home name each other" {
  pages = guide(rivals)
  expect marks_on(pages[0]) == [
    "1 leaves at 1000: (55, 35) heading (0, 1), page 1",
    "0 leaves at 2000: (95, 35) heading (0, -1), page 3",
  ]
  expect marks_on(pages[2]) == ["0 leaves at 2000: (138.5, 155) heading (0, -1), page 1"]
  expect pages_named(guide([hut(4499.999, 5000.0)])) == [[3], [3], [1], []]
  expect pages_named(guide([hut(4500.0, 5000.0)])) == [[3], [3], [2], []]
}

test "every main page marks the junctions in its stretch, and no others" {
  expect pages_named(guide(in_overlap)) == [[2, 1], [2, 1]]
  pages = plan(out_and_back, Options { ..a4, side_trails: [hut(1000.0, 500.0)] })
  expect pages_named(pages) == [[1], [], []] and pages[0].junctions[0].distance == 1000.0
}

test "a page marks a junction at either end of its stretch" {
  [first, second] = guide([]) else panic("not two pages")
  places = [0.0, second.start - 0.001, second.start, first.end, first.end + 0.001, 9000.0]
  expect pages_named(guide(places.map(x => hut(x, 100.0)))) == [[1, 1, 1, 2], [1, 2, 2, 2]]
}

test "only a side trail's first page marks where it leaves, and only its last where it rejoins" {
  expect pages_named(guide(long_spurs)) == [[3], [5], [1], [], [2], []]
  detour = SideTrail { points: [point(1000.0, 1000.0), point(8000.0, 1000.0)], rejoins: true }
  expect pages_named(guide([detour])) == [[3], [4], [1], [2]]
}

test "a side trail with one page of its own has both marks on it" {
  pages = guide([bypass(2000.0, 7000.0)])
  expect marks_on(pages[0]) == ["0 leaves at 2000: (95, 95) heading (0, 1), page 3"]
  expect marks_on(pages[1]) == ["0 rejoins at 7000: (182, 95) heading (0, -1), page 3"]
  expect marks_on(pages[2]) == [
    "0 leaves at 2000: (38.5, 75) heading (0, 1), page 1",
    "0 rejoins at 7000: (238.5, 75) heading (0, -1), page 2",
  ]
}

test "a junction mark turns with its page" {
  pages = guide([hut(1000.0, 5000.0)], with_turn, 3000.0)
  expect marks_on(pages[1]) == ["0 leaves at 1000: (38.5, 95) heading (1, 0), page 1"]
}

test "junction marks are in order of distance, then index, then leaving before rejoining" {
  there_and_back = SideTrail { ..hut(2000.0, -500.0), rejoins: true }
  marks = guide([there_and_back, bypass(2000.0, 1000.0), hut(1000.0, 100.0)])[0].junctions
  expect marks.map(mark => "{mark.side_trail} {mark.kind.name}")
    == ["1 rejoins", "2 leaves", "0 leaves", "0 rejoins", "1 leaves"]
}

test "a main route that's only a point can have side trails" {
  pages = guide([hut(0.0, 3000.0), hut(0.0, -3000.0)], a4, 0.0)
  expect loads(pages) == [[0], []] and pages_named(pages) == [[1, 2], [1]]
}
