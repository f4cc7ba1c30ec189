// Turns the pages that read backward half a turn, which shows the same ground the other way up.
import ./frame { Frame }
import ./geometry { direction_of, onto_axis }
import ./legend { CornerSearch }
import ./line { Line }
import ./network { Network }
import ./page { Mark, Page, are_well_made, is_well_made }

// Rounding can leave the axes of 0.1 and 180.1 degrees this far from opposite. That moves no place
// on a page by as much as its line's grain.
const axis_rounding = 4e-15

// The pages mustn't have their junction marks yet.
pub fn turn_forward(network: Network, edit pages: List<Page>) {
  spec options = network.main.options.value
  proved require network.is_for(options) and are_well_made(pages, options, 0)

  claim pages.size == old pages.size and are_well_made(pages, options, 0)
  claim every at, sheet in pages { is_at_most_turned((old pages)[at], sheet) }

  for edit sheet in pages {
    line = if sheet.side_trail is some(index) { network.branches[index].line } else { network.main }
    if is_backward(network, line, sheet) { turn_around(network, line, edit sheet) }
  }
}

fn is_backward(network: Network, line: Line, sheet: Page) -> Bool {
  tolerance = tolerance_of_ends(network, line, sheet)
  (from, to) = (line.route.point_at(sheet.start), line.route.point_at(sheet.end))
  travel = onto_axis(to - from, sheet.frame.axis())
  progress = if travel.x.abs() >= travel.y.abs() - tolerance { travel.x } else { travel.y }
  progress < -tolerance
}

// Returns how far rounding may have moved the ends of a page's stretch, in ground units.
fn tolerance_of_ends(network: Network, line: Line, sheet: Page) -> F64 {
  rounding = network.rounding_with_main(line)
  has_joins = sheet.previous is not none or sheet.next is not none
  if has_joins { rounding.tolerance_at_joins() } else { rounding.tolerance() }
}

// Leaves the page as it is if the rotation that it needs isn't allowed, or would cost its legend.
fn turn_around(network: Network, line: Line, edit sheet: Page) {
  proved require is_well_made(sheet, line.options)

  claim is_well_made(sheet, line.options) and is_at_most_turned(old sheet, sheet)

  rotation = line.options.rotations.first_where(other => is_half_turn(sheet.frame.rotation, other))
    else return
  frame = Frame { ..sheet.frame, rotation }
  var legend = sheet.legend
  if sheet.legend is some(before) {
    // A corner has to be clear by more than rounding. If it only just was, the search can miss it
    // after the turn, but it's still safe to use.
    search = CornerSearch.new(network, line, line.route.point_at(sheet.start))
    legend = search.clear_legend(frame, before.size) else search.opposite_legend(frame, before)
    if legend is none { return }
  }

  sheet.move_to(line, frame, legend)
}

fn is_half_turn(from: F64, to: F64) -> Bool {
  (direction_of(from) + direction_of(to)).length() <= axis_rounding
}

// Whether a page is as it was, or is turned half a turn about its center, with a legend if it had
// one. Its marks may be elsewhere on the paper.
spec fn is_at_most_turned(before: Page, after: Page) -> Bool {
  (from, to) = (before.frame.rotation, after.frame.rotation)
  (identical(from, to) or (direction_of(from) + direction_of(to)).length() <= 4e-15)
    and identical(after.frame, Frame { ..before.frame, rotation: to })
    and (after.legend is none) == (before.legend is none)
    and (after.number == before.number and after.side_trail == before.side_trail)
    and (identical(after.start, before.start) and identical(after.end, before.end))
    and after.carries == before.carries
    and (is_same_join(before.previous, after.previous) and is_same_join(before.next, after.next))
}

spec fn is_same_join(before: Mark?, after: Mark?) -> Bool {
  mark = before else return after is none
  after is some(moved) and moved.page == mark.page and identical(moved.distance, mark.distance)
}
