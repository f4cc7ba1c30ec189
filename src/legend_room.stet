// Shortens the pages that have no clear corner for the legend.
import ./after_split { revise_after_split }
import ./joins { Joins, is_idle, leaves_no_idle_page, outer_joins, split_stretch }
import ./line { Line }
import ./network { Network }
import ./route { Stretch }
import ./trials { Trials }
import ./walker { Walker }
import ./zones { Zones }

// How far between its two joins a page may be split, in the order that they're tried.
const split_fractions = [0.5, 0.375, 0.625, 0.25, 0.75, 0.125, 0.875]

// A line's joins, with how many of its pages have no clear corner.
data Attempt { joins: Joins, crowded: Int }

// Legends count first, and then pages.
fn Attempt.cost(self) -> (Int, Int) { (@crowded, @joins.places.size) }

// First gives up overlap that wasn't asked for, which costs nothing, and then splits pages.
pub fn make_room_for_legends(network: Network, line: Line, walker: Walker, joins: Joins) -> Joins {
  if line.options.legend is none { return joins }
  var trials = Trials.new(network, line)
  narrowed = narrow_for_legends(edit trials, joins)
  if narrowed.crowded == 0 { return narrowed.joins }

  zones = Zones.new(line)
  split = cheapest_split(edit trials, zones, narrowed).joins
  if split.places.size == joins.places.size { return split }
  revise_after_split(trials, walker, zones, joins, split)
}

// Takes the widest of the overlaps that leave the fewest pages with no corner.
fn narrow_for_legends(edit trials: Trials, joins: Joins) -> Attempt {
  var best = Attempt { joins, crowded: crowded_stretches(edit trials, joins).size }
  for overlap in joins.narrower_overlaps(trials.line) {
    if best.crowded == 0 { break }
    narrower = Joins { ..joins, overlap }
    crowded = crowded_stretches(edit trials, narrower).size
    if crowded < best.crowded { best = Attempt { joins: narrower, crowded } }
  }

  best
}

// Every part of a page has to hold the overlap, so a wide one can stop a split or add to its parts.
// This splits at the overlap that the joins have and at the one that was asked for, and the wider
// wins a tie.
fn cheapest_split(edit trials: Trials, zones: Zones, whole: Attempt) -> Attempt {
  var overlaps: List<F64> = [whole.joins.overlap], splits = List<Attempt>()
  overlaps.push_unique(trials.line.options.overlap)
  for overlap in overlaps {
    split = split_pages(edit trials, zones, Joins { places: copy whole.joins.places, overlap })

    // Nothing does better than to split each crowded page in two.
    if split.cost() == (0, whole.joins.places.size + whole.crowded) { return split }
    splits.push(split)
  }

  splits.min_by(split => split.cost()) else panic("no overlap was tried")
}

// Splits each page that has no clear corner, but only if all of its parts then have one.
fn split_pages(edit trials: Trials, zones: Zones, joins: Joins) -> Attempt {
  var places = copy joins.places, crowded = 0
  for stretch in crowded_stretches(edit trials, joins) {
    if split_for_legends(edit trials, zones, stretch, joins.overlap) is some(added) {
      places.extend(added)
    } else {
      crowded += 1
    }
  }

  Attempt { joins: Joins { ..joins, places: places.sorted_by(join => join) }, crowded }
}

// Returns the fewest of the possible joins that leave a corner on every part of a stretch. The
// search is breadth first, and `queue` has the ways to reach a join with a corner on each page
// before it.
fn split_for_legends(
  edit trials: Trials,
  zones: Zones,
  stretch: Stretch,
  overlap: F64,
) -> List<F64>? {
  var unreached = possible_joins(trials.line, zones, stretch, overlap), queue = Deque<List<F64>>()
  queue.push_back([])
  while queue.pop_front() is some(passed) {
    rest = passed.last().map(join => split_stretch(stretch, join, overlap).1) else stretch
    for join in copy unreached {
      (before, after) = split_stretch(rest, join, overlap)

      // Two pages' starts are as far apart as their joins.
      if is_idle(trials.line, before.start, after.start) { continue }
      if not trials.has_legend(before) { continue }
      if trials.has_legend(after) { return passed + [join] }
      unreached.retain(other => other != join)
      queue.push_back(passed + [join])
    }
  }

  none
}

// Returns the places where a stretch may be split, with the most wanted first. One that's too close
// to a landmark gives way to the nearest clear place on each side of it.
fn possible_joins(line: Line, zones: Zones, stretch: Stretch, overlap: F64) -> List<F64> {
  (first, last) = outer_joins(stretch, overlap)
  wanted = split_fractions.map(fraction => first + (last - first) * fraction)
  var joins = wanted.filter(join => zones.is_clear(join))
  for zone in wanted.filter_map(join => zones.around(join)) {
    joins.push_unique(zone.start)
    joins.push_unique(zone.end)
  }

  joins.filter(join => leaves_no_idle_page(line, first, join, last))
}

// Returns the stretches of the pages that have no clear corner.
fn crowded_stretches(edit trials: Trials, joins: Joins) -> List<Stretch> {
  joins.stretches(trials.line.route.length()).filter(stretch => not trials.has_legend(stretch))
}
