// Shortens the pages that have no clear corner for the legend.
import ./joins { Joins, is_idle, leaves_no_idle_page, outer_joins, split_stretch }
import ./line { Line }
import ./network { Network }
import ./route { Stretch }
import ./tidying { tidy }
import ./trials { Trials }
import ./walker { Walker }
import ./zones { Zones }

// How far between its two joins a page may be split, in the order that they're tried.
const split_fractions = [0.5, 0.375, 0.625, 0.25, 0.75, 0.125, 0.875]

pub fn make_room_for_legends(network: Network, line: Line, walker: Walker, joins: Joins) -> Joins {
  if line.options.legend is none { return joins }
  var trials = Trials.new(network, line)
  shorter = shorten_pages(edit trials, joins)
  is_split = shorter.places.size > joins.places.size
  if is_split { tidy(trials, walker, joins, shorter) } else { shorter }
}

// First gives up overlap that wasn't asked for, which costs nothing, and then splits pages.
fn shorten_pages(edit trials: Trials, joins: Joins) -> Joins {
  var best = copy joins, count = count_without_legend(edit trials, joins)
  for overlap in joins.narrower_overlaps(trials.line) {
    if count == 0 { return best }
    narrower = Joins { ..joins, overlap }
    narrower_count = count_without_legend(edit trials, narrower)
    if narrower_count < count {
      best = narrower
      count = narrower_count
    }
  }

  (split, left) = split_pages(edit trials, best)
  is_cheapest = left == 0 and split.places.size == best.places.size + count
  if is_cheapest or best.overlap == trials.line.options.overlap { return split }

  // Every part of a page has to hold the overlap, so a wide one can stop a split or add to its
  // parts.
  (narrow_split, narrow_left) =
    split_pages(edit trials, Joins { ..joins, overlap: trials.line.options.overlap })
  if (narrow_left, narrow_split.places.size) < (left, split.places.size) {
    narrow_split
  } else {
    split
  }
}

// Splits each page that has no clear corner, but only if all of its parts then have one. It also
// returns how many pages still have none.
fn split_pages(edit trials: Trials, joins: Joins) -> (Joins, Int) {
  zones = Zones.new(trials.line)
  crowded =
    joins.stretches(trials.line.route.length()).filter(stretch => not trials.has_legend(stretch))
  splits =
    crowded.filter_map(stretch => split_for_legends(edit trials, zones, stretch, joins.overlap))
  places = (joins.places + splits.join([])).sorted_by(join => join)
  (Joins { places, overlap: joins.overlap }, crowded.size - splits.size)
}

// Returns the fewest of the possible joins that leave a corner on every part of a stretch. The
// search is breadth first, and `queue` has the ways to reach a join with a corner on each page
// before it.
fn split_for_legends(
  edit trials: Trials,
  zones: Zones,
  stretch: Stretch,
  overlap: F64,
) -> List<F64>? {
  var unreached = possible_joins(trials.line, zones, stretch, overlap), queue = Deque<List<F64>>()
  queue.push_back([])
  while queue.pop_front() is some(passed) {
    rest = passed.last().map(join => split_stretch(stretch, join, overlap).1) else stretch
    for join in copy unreached {
      (before, after) = split_stretch(rest, join, overlap)

      // Two pages' starts are as far apart as their joins.
      if is_idle(trials.line, before.start, after.start) { continue }
      if not trials.has_legend(before) { continue }
      if trials.has_legend(after) { return passed + [join] }
      unreached.retain(other => other != join)
      queue.push_back(passed + [join])
    }
  }

  none
}

// Returns the places where a stretch may be split, with the most wanted first. One that's too close
// to a landmark gives way to the nearest clear place on each side of it.
fn possible_joins(line: Line, zones: Zones, stretch: Stretch, overlap: F64) -> List<F64> {
  (first, last) = outer_joins(stretch, overlap)
  wanted = split_fractions.map(fraction => first + (last - first) * fraction)
  var joins = wanted.filter(join => zones.is_clear(join))
  for zone in wanted.filter_map(join => zones.around(join)) {
    joins.push_unique(zone.start)
    joins.push_unique(zone.end)
  }

  joins.filter(join => leaves_no_idle_page(line, first, join, last))
}

fn count_without_legend(edit trials: Trials, joins: Joins) -> Int {
  joins.stretches(trials.line.route.length()).count(stretch => not trials.has_legend(stretch))
}
