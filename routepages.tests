import ./tests/helpers { east, joins_of, point, stretches }

expect rotations_within(0.0) == [0.0]
expect rotations_within(20.0, 10.0) == [0.0, 10.0, -10.0, 20.0, -20.0]
expect rotations_within(25.0, 20.0) == [0.0, 20.0, -20.0, 25.0, -25.0]

// The room inside the margins is 1000 by 600 on the ground.
const usual = Options {
  scale: 10.0,
  page: Dimensions { width: 120.0, height: 80.0 },
  margin: 10.0,
  overlap: 100.0,
}

test "a short path is centered on one page" {
  pages = plan(east(300.0), usual)
  expect stretches(pages) == [(0.0, 300.0)]
  expect pages[0].frame
    == Frame { center: point(150.0, 0.0), rotation: 0.0, size: usual.page, scale: 10.0 }
}

test "a path with no length gets one page" {
  pages = plan(List.filled(each(1, 3), point(7.0, 8.0)), usual)
  expect stretches(pages) == [(0.0, 0.0)] and pages[0].frame.center == point(7.0, 8.0)
}

test "an exact fit costs no extra page, but anything longer does" {
  expect stretches(plan(east(2800.0), usual)) == [(0.0, 1000.0), (900.0, 1900.0), (1800.0, 2800.0)]
  expect plan(east(2800.001), usual).size == 4
}

test "an exact fit survives numbers that floats can't hold" {
  unit = each(0.1, 0.3, 0.7, 1.1)
  options = Options { ..usual, scale: 10.0 * unit, overlap: 100.0 * unit }
  expect plan(east(1000.0 * unit), options).size == 1
  expect plan(east(2800.0 * unit), options).size == 3
}

test "each page turns to follow its part of the path" {
  path = [point(0.0, 0.0), point(1900.0, 0.0), point(1900.0, 2300.0)]
  pages = plan(path, Options { ..usual, rotations: [0.0, 90.0] })
  expect pages.map(sheet => sheet.frame.rotation) == [0.0, 0.0, 90.0, 90.0]
}

test "of the rotations that fit, the first is used" {
  north = [point(0.0, 0.0), point(0.0, 900.0)]
  expect plan(north, Options { ..usual, rotations: [0.0, -80.0, 90.0] })[0].frame.rotation == -80.0
}

test "an overlap that fills a page is refused, unless one page is enough" {
  options = Options { ..usual, overlap: each(1000.0, 5000.0) }
  expect plan(east(2000.0), options) fails :overlap_too_long(_)
  expect plan(east(1000.0), options).size == 1
}

test "the refusal of an overlap says where the pages got stuck" {
  path = [point(0.0, 0.0), point(3000.0, 0.0), point(3000.0, 3000.0)]
  _ = plan(path, Options { ..usual, overlap: 700.0 }) catch e {
    expect e is :overlap_too_long(start) and 3000.0 - 700.0 < start < 3600.0
    return
  }

  expect false
}

test "max_pages is the most that's allowed" {
  expect plan(east(2800.0), Options { ..usual, max_pages: 3 }).size == 3
  expect plan(east(2800.0), Options { ..usual, max_pages: 2 }) fails :too_many_pages(2)
}

test "max_pages stops the search, and doesn't just refuse its answer" {
  // Going on would end in a different problem, at the bend.
  path = [point(0.0, 0.0), point(9000.0, 0.0), point(9000.0, 3000.0)]
  expect plan(path, Options { ..usual, overlap: 700.0, max_pages: 5 }) fails :too_many_pages(5)

  // Two points ask for over 16 million pages.
  expect plan(east(1.5e10), Options { ..usual, max_pages: 5 }) fails :too_many_pages(5)
}

test "two pages in a row mark the middle of what they share, and name each other" {
  north = [point(0.0, 0.0), point(0.0, 1900.0)]
  [first, second] = plan(north, Options { ..usual, rotations: [90.0] }) else panic("not two pages")
  expect first.previous is none and second.next is none
  onward = first.next else panic("no mark on the first page")
  back = second.previous else panic("no mark on the second page")
  expect onward.page == 2 and back.page == 1
  expect onward.distance.is_near(950.0, 1e-6) and back.distance == onward.distance
  expect (onward.at - point(105.0, 40.0)).length() < 1e-6
  expect (back.at - point(15.0, 40.0)).length() < 1e-6
  expect onward.heading == point(1.0, 0.0) and back.heading == point(1.0, 0.0)
}

test "a mark points the way that the path goes at its own join" {
  // East, north and then west, with a join on each leg.
  path = [point(0.0, 0.0), point(1400.0, 0.0), point(1400.0, 900.0), point(0.0, 900.0)]
  pages = plan(path, usual)
  headings: List<Point> = [point(1.0, 0.0), point(0.0, 1.0), point(-1.0, 0.0)]
  expect pages.filter_map(sheet => sheet.next?.heading) == headings
  expect pages.filter_map(sheet => sheet.previous?.heading) == headings
}

test "what the last page doesn't need is shared among the overlaps" {
  expect stretches(plan(east(2400.0), usual)) == [(0.0, 1000.0), (700.0, 1700.0), (1400.0, 2400.0)]
  expect stretches(plan(east(1001.0), usual)) == [(0.0, 1000.0), (1.0, 1001.0)]
}

const with_spur: List<Point> =
  east(1800.0) + [point(1800.0, 500.0), point(1800.0, 0.0), point(2700.0, 0.0)]

test "slack that a wider overlap can't use is shared among the pages" {
  // A spur goes 500 north and back. With an overlap of over 200, the middle page can't reach it,
  // and a fourth is needed. The join on the spur is then free to be anywhere from 1800 to 2700.
  // Two pages come before that join and one after it, so they give up 600 and 300.
  expect stretches(plan(with_spur, usual)) == [(0.0, 1000.0), (800.0, 2200.0), (2000.0, 3700.0)]
  expect stretches(plan(with_spur.reversed(), usual))
    == [(0.0, 1700.0), (1500.0, 2900.0), (2700.0, 3700.0)]
}

// Plans a straight path with landmarks along it, each given as its distance and its clearance.
fn plan_past(length: F64, spots: [(F64, F64)]) -> List<Page> {
  landmarks = spots.map(((x, clearance)) => Landmark { at: point(x, 0.0), clearance })
  plan(east(length), Options { ..usual, landmarks })
}

test "a landmark that's clear of the even joins changes nothing" {
  expect plan_past(2400.0, [(500.0, 100.0)]) == plan_past(2400.0, [])
}

test "a join leaves a landmark by the side that keeps more overlap" {
  expect joins_of(plan_past(1600.0, [])) == [800.0]
  expect stretches(plan_past(1600.0, [(820.0, 70.0)])) == [(0.0, 900.0), (600.0, 1600.0)]
  expect stretches(plan_past(1600.0, [(780.0, 70.0)])) == [(0.0, 1000.0), (700.0, 1600.0)]
}

test "a join makes way for its neighbor" {
  // The second join can only be clear from 1800 on, which is too far from the first at 850.
  // Two pages then reach it with an overlap of 133.33.
  expect joins_of(plan_past(2400.0, [(1600.0, 200.0)])) == [933.33, 1800.0]
}

test "a join that isn't near the landmark stays where it was, if it can" {
  landmarks: List<Landmark> = [Landmark { at: point(905.0, 0.0), clearance: 10.0 }]
  expect joins_of(plan(with_spur, usual)) == [900.0, 2100.0]
  expect joins_of(plan(with_spur, Options { ..usual, landmarks })) == [895.0, 2100.0]
}

test "a join isn't too close to a landmark that asks for no clearance" {
  // The pages fit exactly, so the join can't move.
  join = plan_past(1900.0, [])[0].next?.distance else panic("no join")
  pages = plan_past(1900.0, [(join, 0.0)])
  expect joins_of(pages) == [950.0] and pages[0].next?.too_close_to == []
}

test "a join can be exactly a landmark's clearance away" {
  // The join can be from 650 to 950, and only 750 is 100 from every post.
  pages = plan_past(1600.0, [(650.0, 100.0), (850.0, 100.0), (950.0, 100.0)])
  expect joins_of(pages) == [750.0] and pages[0].next?.too_close_to == []
}

test "a join that can't get clear goes part of the way, and says so" {
  pages = plan_past(1600.0, [(0.0, 1.0), (801.0, 199.0)])
  expect joins_of(pages) == [651.75]
  expect pages[0].next?.too_close_to == [1] and pages[1].previous?.too_close_to == [1]
}

test "a join moves off a landmark even if it can't have a quarter of the clearance" {
  // It can move by 150 either way.
  [join] = joins_of(plan_past(1600.0, [(800.0, 601.0)])) else panic("not one join")
  expect (join - 800.0).abs() >= 75.0
}

test "one hopeless join doesn't stop another from getting clear" {
  pages = plan_past(2750.0, [(925.0, 400.0), (1825.0, 10.0)])
  expect pages.filter_map(sheet => sheet.next).map(mark => mark.too_close_to) == [[0], []]
}

test "a landmark that a join can't get clear of doesn't keep it on another" {
  // The join can be from 650 to 950. That's all too close to the town, but mostly clear of the hut.
  hut = Landmark { at: point(800.0, 0.0), clearance: 50.0 }
  town = Landmark { at: point(800.0, each(100.0, 250.0)), clearance: 800.0 }
  expect plan(east(1600.0), Options { ..usual, landmarks: [hut, town] })[0].next?.too_close_to
    == [1]
}

const small_legend = Dimensions { width: 30.0, height: 20.0 }
const with_legend = Options { ..usual, legend: small_legend }

test "a legend goes at the bottom right if that's clear" {
  expect plan(east(300.0), usual)[0].legend is none
  expect plan(east(300.0), with_legend)[0].legend
    == Legend { corner: :bottom_right, at: point(90.0, 0.0), size: small_legend }
}

test "a legend keeps off the path, and off a landmark" {
  downhill = [point(0.0, 600.0), point(1000.0, 0.0)]
  expect plan(downhill, with_legend)[0].legend?.corner == :bottom_left
  landmarks: List<Landmark> = [Landmark { at: point(50.0, 50.0), clearance: 0.0 }]
  expect plan(downhill, Options { ..with_legend, landmarks })[0].legend
    == Legend { corner: :top_right, at: point(90.0, 60.0), size: small_legend }
}

test "a legend keeps off a landmark at the far end of the page, right up to the edge" {
  // The page runs from (-100, -400) to (1100, 400), and starts at the other end from the legend.
  at = each(point(1000.0, -350.0), point(1100.0, -400.0), point(701.0, -101.0))
  options = Options { ..with_legend, landmarks: [Landmark { at, clearance: 0.0 }] }
  expect plan(east(1000.0), options)[0].legend?.corner == :bottom_left
}

test "a legend ignores a landmark that's beyond its margin, or off the page" {
  at = each(
    point(699.0, -350.0),
    point(1000.0, -99.0),
    point(1101.0, -350.0),
    point(1000.0, -401.0),
  )
  options = Options { ..with_legend, landmarks: [Landmark { at, clearance: 0.0 }] }
  expect plan(east(1000.0), options)[0].legend?.corner == :bottom_right
}

test "a legend that's as tall as the page ignores a landmark just off the page" {
  column = Options { ..usual, legend: Dimensions { width: 30.0, height: 80.0 } }
  landmarks: List<Landmark> = [Landmark { at: point(600.0, each(401.0, -401.0)), clearance: 0.0 }]
  expect plan(east(300.0), Options { ..column, landmarks }) == plan(east(300.0), column)
}

test "a legend keeps off a landmark that's a whole diagonal from the path's start" {
  // With no margin, the path starts in the top left corner, and the landmark is in the bottom
  // right.
  scale = F64(each(1..40)) / 10.0
  path = [point(0.0, 80.0), point(120.0, 80.0), point(60.0, 0.0)].map(spot => spot * scale)
  landmarks: List<Landmark> = [Landmark { at: point(120.0, 0.0) * scale, clearance: 0.0 }]
  sheet = plan(path, Options { ..with_legend, scale, margin: 0.0, landmarks })[0]
  paper = sheet.frame.to_paper(landmarks[0].at)
  expect sheet.legend?.corner == :bottom_left or paper.x > 120.0 or paper.y < 0.0
}

test "a legend keeps off a later part of the path that crosses the page" {
  path = [point(0.0, 0.0), point(3000.0, 0.0), point(3000.0, -300.0), point(900.0, -300.0)]
  expect plan(path, with_legend)[0].legend?.corner == :bottom_left
}

test "a legend keeps off a path that runs along the page's very edge" {
  // The path is as long as the page, so no slide can take it out from under this legend.
  column = Options { ..usual, margin: 0.0, legend: Dimensions { width: 30.0, height: 80.0 } }
  y = each(0.0, 0.1, 4000000.3)
  expect plan([point(0.0, y), point(1200.0, y)], Options { ..column, overlap: 1200.0 })[0].legend
    is none
}

test "a page slides or turns to make room for its legend" {
  tall = Options { ..usual, legend: Dimensions { width: 30.0, height: 40.0 } }
  slid = plan(east(1000.0), tall)[0]
  expect slid.legend?.corner == :top_right and slid.frame.center == point(500.0, 150.0)

  column = Options { ..usual, legend: Dimensions { width: 60.0, height: 80.0 } }
  [turned] = plan(east(550.0), Options { ..column, rotations: [0.0, 90.0] }) else panic("split")
  expect turned.legend is not none and turned.frame.rotation == 90.0
}

test "a page slides no further than it has to" {
  // A whole slide north would clear a corner, but so does half of one east.
  options = Options { ..usual, legend: Dimensions { width: 30.0, height: 50.0 } }
  expect plan(east(500.0), options)[0].frame.center == point(375.0, 0.0)
}

test "every rotation is tried before a page is split" {
  column = Options { ..usual, legend: Dimensions { width: 60.0, height: 80.0 } }
  pages = plan(east(550.0), Options { ..column, rotations: [0.0, 1.0, -1.0, 2.0, 180.0, 90.0] })
  expect pages.map(sheet => (sheet.frame.rotation, sheet.legend is not none)) == [(90.0, true)]
}

test "overlap that wasn't asked for is given up before a page is added" {
  // The legend takes 400 of the room's length, so it can't share a page with more than 600.
  column = Options { ..usual, legend: Dimensions { width: 40.0, height: 80.0 } }
  expect stretches(plan(east(1050.0), usual)) == [(0.0, 1000.0), (50.0, 1050.0)]
  pages = plan(east(1050.0), column)
  expect stretches(pages) == [(0.0, 575.0), (475.0, 1050.0)]
  expect pages.map(sheet => sheet.legend?.corner) == [some(:bottom_left), some(:bottom_right)]
}

test "no more quarters of the extra overlap are given up than a legend needs" {
  // The overlap is 850 more than was asked for, and each quarter of that shortens a page by 106.25.
  (width, end) = each((10.0, 893.75), (20.0, 787.5), (30.0, 681.25))
  column = Options { ..usual, legend: Dimensions { width, height: 80.0 } }
  expect stretches(plan(east(1050.0), column))[0] == (0.0, end)
}

const ring: List<Point> = [
  point(0.0, 0.0),
  point(1000.0, 0.0),
  point(1000.0, 600.0),
  point(0.0, 600.0),
]

test "a page with the path in every corner is split in two" {
  expect plan(ring, usual).size == 1
  pages = plan(ring, with_legend)
  expect pages.size == 2 and pages.all(sheet => sheet.legend is not none)
  expect plan(ring, Options { ..with_legend, max_pages: 1 }) fails :too_many_pages(1)
}

test "overlap that wasn't asked for doesn't stop a split" {
  // The first page has the path in every corner at any overlap. It can be split with the overlap of
  // 100 that was asked for, but not with the 800 that evening out gave.
  path = [point(0.0, 0.0), point(800.0, 0.0), point(800.0, 600.0), point(-400.0, 600.0)]
  expect stretches(plan(path, usual)) == [(0.0, 2400.0), (1600.0, 2600.0)]
  pages = plan(path, with_legend)
  expect stretches(pages) == [(0.0, 1075.0), (975.0, 2050.0), (1950.0, 2600.0)]
  expect pages.all(sheet => sheet.legend is not none)
}

test "a split keeps clear of landmarks, or isn't made" {
  column = Options { ..usual, legend: Dimensions { width: 40.0, height: 80.0 } }
  expect joins_of(plan(east(800.0), column)) == [400.0]
  beside: List<Landmark> = [Landmark { at: point(400.0, 0.0), clearance: 50.0 }]
  expect joins_of(plan(east(800.0), Options { ..column, landmarks: beside })) == [312.5]

  // Only a split about halfway round leaves the ring two corners.
  halfway = Landmark { at: point(1000.0, 300.0), clearance: 50.0 }
  expect joins_of(plan(ring, Options { ..with_legend, landmarks: [halfway] })) == [1250.0]
  all_round = Landmark { ..halfway, clearance: 1000.0 }
  expect plan(ring, Options { ..with_legend, landmarks: [all_round] }).size == 1
}

test "a small landmark doesn't stop a split beside it" {
  // Any join between 400 and 600 leaves both pages room for the legend.
  column = Options { ..usual, legend: Dimensions { width: 35.0, height: 80.0 } }
  landmarks: List<Landmark> = [Landmark { at: point(500.0, 0.0), clearance: 1.0 }]
  pages = plan(east(1000.0), Options { ..column, landmarks })
  expect pages.size == 2 and pages.all(sheet => sheet.legend is not none)
  expect pages[0].next?.too_close_to == []
}

test "a page is split in more than two if that's what it takes" {
  // Half of a closed ring fills the page, and the other half then runs through its corners.
  pages = plan(ring + [ring[0]], with_legend)
  expect pages.size == 3 and pages.all(sheet => sheet.legend is not none)
}

test "a page that splitting wouldn't help gets no legend" {
  whole_page = Options { ..usual, legend: usual.page }
  expect plan(each(copy ring, east(0.0)), whole_page).map(sheet => sheet.legend) == [none]

  // Nor is its overlap given up for nothing.
  expect plan(east(1300.0), whole_page) == plan(east(1300.0), usual)
}
