// The finished pages.
import ./frame { Frame }
import ./geometry { Bounds, Point, onto_axis }
import ./joins { Joins }
import ./junction { Junction }
import ./landmark_index { Entry }
import ./legend { Legend }
import ./line { Line }
import ./network { Network }
import ./options { Options }
import ./placement { is_as_asked, is_fair_legend, place }
import ./route { Stretch }
import ./zones { is_too_close }

pub data Page {
  // Pages count from 1, in travel order. The main route's come first, and then each side trail's.
  number: Int,
  // The index of the side trail that the page belongs to, or none if it's a main page.
  side_trail: Int? = none,
  frame: Frame,
  // The page shows its line between these distances from that line's start, with the full margin.
  start: F64,
  end: F64,
  // "Continued from", which a line's first page lacks.
  previous: Mark?,
  // "Continues on", which a line's last page lacks.
  next: Mark?,
  // This is none if no legend was asked for, or if no clear corner was found on this page.
  legend: Legend?,
  // The indexes of the side trails that this main page shows all of, in order of leaving.
  carries: List<Int> = [],
  // In order of distance, then of side trail, with leaving before rejoining.
  junctions: List<JunctionMark> = [],
}

// Where the reader changes pages. Both pages mark the same place, in the middle of what they share.
pub data Mark {
  // The number of the other page.
  page: Int,
  // From the start of the path, or from a side trail's leaving junction, in ground units.
  distance: F64,
  // On this page's paper.
  at: Point,
  // The way that the line runs around the mark, as a unit vector on this page's paper.
  heading: Point,
  // The indexes of the landmarks whose clearance the join couldn't be moved out of.
  too_close_to: List<Int>,
}

pub type JunctionKind = leaves | rejoins

// Where a side trail meets the main route.
pub data JunctionMark {
  // The side trail's index.
  side_trail: Int,
  kind: JunctionKind,
  // On a main page, the number of the page that has the side trail here, which may be this one. On
  // a side trail's own page, it's the junction's home on the main route.
  page: Int,
  // From the start of the main route, in ground units.
  distance: F64,
  // On this page's paper.
  at: Point,
  // The way that the side trail runs near the junction, as a unit vector on this page's paper.
  heading: Point,
}

pub fn pages_for(
  network: Network,
  line: Line,
  joins: Joins,
  side_trail: Int? = none,
  pages_before: Size = 0,
) -> List<Page> {
  claim is_in_sequence(result, pages_before)
  claim every sheet in result { sheet.side_trail == side_trail }
  claim every sheet in result { is_as_asked(sheet.frame, line.options) }
  claim every sheet in result { is_fair_legend(sheet.legend, sheet.frame, line.options) }

  var pages = List<Page>()
  for index, stretch in joins.stretches(line.route.length()) {
    invariant pages.size == index
    invariant every at, sheet in pages { has_marks(sheet, at, joins.places, pages_before) }

    (frame, legend) = place(network, line, stretch)
    number = pages_before + index + 1
    previous = joins.places.get(index - 1).map(join => mark_for(line, frame, join, number - 1))
    next = joins.places.get(index).map(join => mark_for(line, frame, join, number + 1))
    Stretch { start, end } = stretch
    pages.push(Page { number, side_trail, frame, start, end, previous, next, legend })
  }

  pages
}

// The page keeps its stretch, so its continuation marks stay at the same places on the ground.
internal fn Page.move_to(edit self, line: Line, frame: Frame, legend: Legend?) {
  @frame = frame
  @legend = legend
  if edit @previous is some(mark) { mark.move_to(line, frame) }
  if edit @next is some(mark) { mark.move_to(line, frame) }
}

fn Mark.move_to(edit self, line: Line, frame: Frame) {
  @at = frame.to_paper(line.route.point_at(@distance))
  @heading = heading_of_join(line, frame, @distance)
}

fn heading_of_join(line: Line, frame: Frame, distance: F64) -> Point {
  onto_axis(line.heading_around(distance, line.rounding.tolerance_at_joins()), frame.axis())
}

// Returns the index of the main page between whose joins a junction lies, or of the later page if
// it's on a join.
pub fn home_of(main: Line, pages: [Page], junction: Junction) -> Int {
  pages.partition_point(
    sheet => sheet.next is some(join)
      and join.distance <= junction.distance + main.rounding.tolerance()
  )
}

// Returns the indexes of the main pages whose stretch includes a junction, even at one of its ends.
pub fn pages_including(main: Line, pages: [Page], junction: Junction) -> List<Int> {
  first = pages.partition_point(sheet => sheet.end < junction.distance - main.rounding.tolerance())
  after =
    pages.partition_point(sheet => sheet.start <= junction.distance + main.rounding.tolerance())
  List.filled_by(after - first, offset => first + offset)
}

fn mark_for(line: Line, frame: Frame, distance: F64, page: Int) -> Mark {
  claim result.page == page and identical(result.distance, distance)

  ground = line.route.point_at(distance)
  heading = heading_of_join(line, frame, distance)
  var too_close_to = List<Int>()
  for Entry { index, landmark } in line.landmarks.near(Bounds.at(ground)) {
    if is_too_close(line, ground, landmark) { too_close_to.push(index) }
  }

  Mark { page, distance, at: frame.to_paper(ground), heading, too_close_to }
}

// Whether the pages are in sequence, and each has a frame, a legend and a line that the request
// allows.
pub spec fn are_well_made(pages: [Page], options: Options, pages_before: Int) -> Bool {
  is_in_sequence(pages, pages_before) and every sheet in pages { is_well_made(sheet, options) }
}

pub spec fn is_well_made(sheet: Page, options: Options) -> Bool {
  is_as_asked(sheet.frame, options)
    and is_fair_legend(sheet.legend, sheet.frame, options)
    and if sheet.side_trail is some(index) { 0 <= index < options.side_trails.size }
}

// Whether the pages are numbered in order, each marks the same join as the next of its line and
// they name each other there, and no mark leads off either end of a line.
pub spec fn is_in_sequence(pages: [Page], pages_before: Int) -> Bool {
  (every index, sheet in pages { sheet.number == pages_before + index + 1 })
    and (every index in 1..pages.size { are_rightly_linked(pages[index - 1], pages[index]) })
    and (pages.size >= 1 and pages[0].previous is none and pages[pages.size - 1].next is none)
}

spec fn are_rightly_linked(earlier: Page, later: Page) -> Bool {
  if earlier.side_trail != later.side_trail {
    return earlier.next is none and later.previous is none
  }

  onward = earlier.next else return false
  back = later.previous else return false
  onward.page == later.number
    and back.page == earlier.number
    and identical(onward.distance, back.distance)
}

// Whether the page at `index` has its number, and marks for the joins on either side of it.
spec fn has_marks(sheet: Page, index: Int, places: [F64], pages_before: Int) -> Bool {
  sheet.number == pages_before + index + 1
    and is_mark_for(sheet.previous, places.get(index - 1), pages_before + index)
    and is_mark_for(sheet.next, places.get(index), pages_before + index + 2)
}

spec fn is_mark_for(slot: Mark?, join: F64?, page: Int) -> Bool {
  distance = join else return slot is none
  slot is some(mark) and mark.page == page and identical(mark.distance, distance)
}
