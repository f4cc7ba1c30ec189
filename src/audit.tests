import ./geometry { Dimensions, point }
import ./guide { plan_guide }
import ./joins { Joins }
import ./network { Network }
import ./options { Options, SideTrail }
import ./page { pages_for }

// The first page runs from 0 to 100, with no room to spare, and the second from 90 to 190.
fn sample() -> (Line, List<Page>) {
  size = Dimensions { width: 120.0, height: 80.0 }
  path = [point(0.0, 0.0), point(100.0, 0.0), point(100.0, 45.0), point(145.0, 45.0)]
  network = Network.new(path, Options { scale: 1.0, page: size, margin: 10.0, overlap: 10.0 })
  (network.main, pages_for(network, network.main, Joins { places: [95.0], overlap: 10.0 }))
}

test "good pages pass the audit" {
  (line, pages) = sample()
  expect passes_audit(line, pages)
}

test "missing or misordered pages fail the audit" {
  (line, pages) = sample()
  expect not passes_audit(line, [])
  expect not passes_audit(line, pages[..1]) and not passes_audit(line, pages[1..])
  expect not passes_audit(line, [pages[0], pages[1], pages[0], pages[1]])
}

test "a short overlap fails the audit" {
  (line, pages) = sample()
  expect not passes_audit(line, [pages[0], Page { ..pages[1], start: 90.001 }])
}

test "a margin that's cut on any side fails the audit" {
  (line, pages) = sample()
  var first = copy pages[0]
  first.frame.center += each(
    point(0.001, 0.0),
    point(-0.001, 0.0),
    point(0.0, 31.0),
    point(0.0, -31.0),
  )
  expect not passes_audit(line, [first, pages[1]])
}

test "a page fails the audit if it holds both ends of its stretch, but not a bend between them" {
  size = Dimensions { width: 120.0, height: 80.0 }
  path = [point(0.0, 0.0), point(50.0, each(60.0, -60.0)), point(100.0, 0.0)]
  network = Network.new(path, Options { scale: 1.0, page: size, margin: 10.0 })
  line = network.main
  var pages = pages_for(network, line, Joins { places: [], overlap: 0.0 })
  expect passes_audit(line, pages)
  pages[0].frame.center.y = 0.0
  expect not passes_audit(line, pages)
}

// There are two main pages. The first carries side trail 0, and 1 has the third and fourth pages.
fn sample_guide() -> (Network, List<Page>) {
  side_trails = [point(10.0, 60.0), point(180.0, -100.0)].map(hut => SideTrail { points: [hut] })
  size = Dimensions { width: 120.0, height: 80.0 }
  options = Options { scale: 1.0, page: size, margin: 10.0, side_trails }
  network = Network.new([point(0.0, 0.0), point(200.0, 0.0)], options)
  (network, plan_guide(network))
}

test "a guide passes the audit, but not with any of its pages missing" {
  (network, pages) = sample_guide()
  expect guide_passes_audit(network, pages)
  number = each(1..=4)
  expect not guide_passes_audit(network, pages.filter(sheet => sheet.number != number))
}

test "a guide fails the audit if a side trail loses its margin, or no page carries it" {
  (network, good) = sample_guide()
  var pages = copy good
  (index, shift) = each((0, -0.001), (3, 0.001))
  pages[index].frame.center.y += shift
  expect not guide_passes_audit(network, pages)
  expect not guide_passes_audit(network, good.map(sheet => Page { ..sheet, carries: [] }))
}

test "a guide fails the audit if a junction mark names a page without its junction" {
  (network, good) = sample_guide()
  var pages = copy good
  pages[each(1, 2)].junctions[0].page = each(0, 1, 4, 5)
  expect not guide_passes_audit(network, pages)
}
