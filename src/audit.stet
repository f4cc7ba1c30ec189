// Checks finished pages against the request. It knows nothing of how they were planned, so a slip
// in the search can't reach the printer.
import ./frame { Frame }
import ./geometry { Point }
import ./line { Line }
import ./network { Network }
import ./options { Options }
import ./page { JunctionMark, Page }
import ./route { Route, Stretch }

pub fn guide_passes_audit(network: Network, pages: [Page]) -> Bool {
  claim if result { passes_audit(network.main, pages_of(pages, none)) }
  claim if result { is_audited(network.main, pages_of(pages, none)) }
  claim if result {
    every index in 0..network.branches.size { is_side_trail_audited(network, pages, index) }
  }

  claim if result {
    marks_lead_to_junctions(pages, network.main.route, network.main.options)
  }

  for index in 0..network.branches.size {
    if not side_trail_passes_audit(network, pages, index) { return false }
  }

  passes_audit(network.main, pages_of(pages, none))
    and pages.all(
      sheet => sheet.junctions.all(mark => leads_to_junction(network.main, pages, mark))
    )
}

// Whether the page that a mark names has the junction inside its margin. A side trail may start a
// rounding error away from its junction, so this allows for more than one line's tolerance.
fn leads_to_junction(main: Line, pages: [Page], mark: JunctionMark) -> Bool {
  named = pages.get(mark.page - 1) else return false
  paper = named.frame.to_paper(main.route.point_at(mark.distance))
  size = main.options.page
  margin = main.options.margin - min(size.width, size.height) * 1e-4
  margin <= paper.x <= size.width - margin and margin <= paper.y <= size.height - margin
}

fn side_trail_passes_audit(network: Network, pages: [Page], side_trail: Int) -> Bool {
  claim if result { is_side_trail_audited(network, pages, side_trail) }

  line = network.branches[side_trail].line
  carrier = pages.first_where(sheet => sheet.carries.has(side_trail))
    else return passes_audit(line, pages_of(pages, side_trail))
  passes_audit(as_carried(line, network.main), [only_page(line, carrier.frame)])
}

// The page that carries a side trail was placed with the main route's rounding.
pub fn as_carried(side_trail: Line, main: Line) -> Line {
  side_trail.with_rounding(side_trail.rounding.coarsened_to(main.rounding))
}

// Returns a page that says it shows the whole of a line.
pub fn only_page(line: Line, frame: Frame) -> Page {
  Page {
    number: 1,
    frame,
    start: 0.0,
    end: line.route.length(),
    previous: none,
    next: none,
    legend: none,
  }
}

// Returns a side trail's own pages, or with none, the main route's.
pub fn pages_of(pages: [Page], side_trail: Int?) -> List<Page> {
  pages.filter(sheet => sheet.side_trail == side_trail)
}

// Checks the pages of one line.
pub fn passes_audit(line: Line, pages: [Page]) -> Bool {
  claim if result { is_audited(line, pages) }

  leaves_no_gap(pages, line.route.length(), line.options.overlap)
    and pages.all(sheet => is_sound(line, sheet.frame) and keeps_margin(line, sheet))
}

// Whether the pages run in order from one end of the path to the other, with the overlap.
pub fn leaves_no_gap(pages: [Page], length: F64, overlap: F64) -> Bool {
  claim if result { is_gapless(pages, length, overlap) }

  if pages.is_empty() { return false }
  for index in 1..pages.size {
    if not follows(pages[index - 1], pages[index], overlap) { return false }
  }

  pages[0].start == 0.0 and pages[pages.size - 1].end == length
}

fn follows(earlier: Page, later: Page, overlap: F64) -> Bool {
  earlier.start <= later.start and earlier.end <= later.end and earlier.end - later.start >= overlap
}

// Whether a frame is near the route, and turning it changes no lengths.
pub fn is_sound(line: Line, frame: Frame) -> Bool {
  axis = frame.axis()
  frame.center.max_abs_component() <= line.rounding.extent * 2.0
    and axis.max_abs_component() <= 1.0
    and axis.length_squared().is_near(1.0, 1e-14)
}

// A page is convex, so it holds a whole segment if it holds both ends, as convexity.stet proves.
fn keeps_margin(line: Line, sheet: Page) -> Bool {
  claim if result { holds_bends(line, sheet) }

  axis = sheet.frame.axis()
  points = line.route.points_of(Stretch { start: sheet.start, end: sheet.end })
  points.all(ground => is_inside(line, sheet.frame.to_paper_along(axis, ground)))
}

pub fn is_inside(line: Line, paper: Point) -> Bool {
  margin = line.options.margin - line.rounding.tolerance() / line.options.scale
  size = line.options.page
  margin <= paper.x <= size.width - margin and margin <= paper.y <= size.height - margin
}

pub spec fn is_side_trail_audited(network: Network, pages: [Page], side_trail: Int) -> Bool {
  branch = network.branches.get(side_trail) else return false
  carrier = pages.first_where(sheet => sheet.carries.has(side_trail))
    else return is_audited(branch.line, pages_of(pages, side_trail))
  is_audited(as_carried(branch.line, network.main), [only_page(branch.line, carrier.frame)])
}

pub spec fn is_audited(line: Line, pages: [Page]) -> Bool {
  is_gapless(pages, line.route.length(), line.options.overlap)
    and every sheet in pages { is_sound(line, sheet.frame) and holds_bends(line, sheet) }
}

// Whether the pages run from 0 to `length`, and each shares at least `overlap` with the next.
pub spec fn is_gapless(pages: [Page], length: F64, overlap: F64) -> Bool {
  (pages.size >= 1 and pages[0].start == 0.0 and pages[pages.size - 1].end == length)
    and (every index in 1..pages.size { pages[index - 1].start <= pages[index].start })
    and (every index in 1..pages.size { pages[index - 1].end <= pages[index].end })
    and every index in 1..pages.size { pages[index - 1].end - pages[index].start >= overlap }
}

// Whether a page holds the ends of its stretch, and each of the route's points between them.
pub spec fn holds_bends(line: Line, sheet: Page) -> Bool {
  is_inside(line, sheet.frame.to_paper(line.route.point_at(sheet.start)))
    and is_inside(line, sheet.frame.to_paper(line.route.point_at(sheet.end)))
    and every index in line.route.index_after(sheet.start)..line.route.index_after(sheet.end) {
      is_inside(line, sheet.frame.to_paper(line.route.points[index]))
    }
}

// Whether each junction mark names a page that has that place on the main route, with its margin.
pub spec fn marks_lead_to_junctions(pages: [Page], main: Route, options: Options) -> Bool {
  every sheet in pages {
    every mark in sheet.junctions {
      1 <= mark.page <= pages.size
        and has_margin(pages[mark.page - 1].frame, main.point_at(mark.distance), options)
    }
  }
}

// Rounding may take up to a ten-thousandth of the page's shorter side.
pub spec fn has_margin(frame: Frame, spot: Point, options: Options) -> Bool {
  paper = frame.to_paper(spot)
  margin = options.margin - min(options.page.width, options.page.height) * 1e-4
  margin <= paper.x <= options.page.width - margin
    and margin <= paper.y <= options.page.height - margin
}
