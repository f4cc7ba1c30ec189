// Where each page of a line hands over to the next, and the stretches that this gives the pages.
//
// A join is the middle of the stretch that two pages share, as a distance along the line.
import ./line { Line }
import ./route { Stretch }

// How much of the evened overlap's surplus to keep, in the order that they're tried.
const surplus_fractions = [0.75, 0.5, 0.25, 0.0]

// There's one more page than there are joins, and each join has the same overlap.
pub data Joins { places: List<F64>, overlap: F64 }

// Returns the stretch that each page has to show.
pub fn Joins.stretches(self, length: F64) -> List<Stretch> {
  claim result.size == @places.size + 1

  // Wherever the joins are, rounding opens no gap between the pages and takes none of the overlap.
  claim result[0].start == 0.0 and identical(result[@places.size].end, length)
  claim if @is_finite() {
    every index in 1..result.size { hands_over(result[index - 1], result[index].start, @overlap) }
  }

  var stretches = List<Stretch>(), start = 0.0
  for done, place in @places {
    invariant stretches.size == done
    invariant if done == 0 { start == 0.0 } else { stretches[0].start == 0.0 }
    invariant if @is_finite() { 0.0 <= start < F64.infinity() }
    invariant if @is_finite() and done > 0 { hands_over(stretches[done - 1], start, @overlap) }
    invariant if @is_finite() {
      every index in 1..done {
        hands_over(stretches[index - 1], stretches[index].start, @overlap)
      }
    }

    stretches.push(stretch_up_to(place, start, @overlap))
    start = start_after(place, start, @overlap)
  }

  stretches.push(Stretch { start, end: length })
  stretches
}

// Returns one of those stretches, for joins that are in order. A line's first page has no join to
// come `from`, and its last has none to go `to`.
pub fn stretch_between(from: F64?, to: F64?, overlap: F64, length: F64) -> Stretch {
  start = from.map(join => start_after(join, 0.0, overlap)) else 0.0
  to.map(join => stretch_up_to(join, start, overlap)) else Stretch { start, end: length }
}

// Returns where the page after a join starts, which is never before `earliest`.
fn start_after(join: F64, earliest: F64, overlap: F64) -> F64 {
  max(join - overlap / 2.0, earliest)
}

// Returns the stretch of the page before a join, which shares all of the overlap with the next.
fn stretch_up_to(join: F64, start: F64, overlap: F64) -> Stretch {
  Stretch { start, end: sum_rounded_up(start_after(join, start, overlap), overlap) }
}

// The searches try the next two stretches, whose ends can be a float's step away from a finished
// page's. That step decides a page that only just fits or only just clears a corner, so using the
// finished stretch in either search would change some answers.

// Returns a stretch as the walker measures one, with half of the overlap beyond each join.
pub fn walked_stretch(from: F64, to: F64?, overlap: F64, length: F64) -> Stretch {
  Stretch { start: from - overlap / 2.0, end: to.map(join => join + overlap / 2.0) else length }
}

// Returns the two parts of a stretch that's split at a join. The first one's end isn't rounded up.
pub fn split_stretch(whole: Stretch, join: F64, overlap: F64) -> (Stretch, Stretch) {
  start = join - overlap / 2.0
  (Stretch { ..whole, end: start + overlap }, Stretch { ..whole, start })
}

// Returns the overlaps that the joins may narrow to, down to the one that was asked for.
pub fn Joins.narrower_overlaps(self, line: Line) -> List<F64> {
  surplus = @overlap - line.options.overlap
  surplus_fractions.map(fraction => line.options.overlap + surplus * fraction)
}

spec fn Joins.is_finite(self) -> Bool {
  0.0 <= @overlap < F64.infinity() and every place in @places { place.is_finite() }
}

spec fn hands_over(earlier: Stretch, next_start: F64, overlap: F64) -> Bool {
  earlier.start <= next_start and earlier.end - next_start >= overlap
}

// A caller who subtracts `start` again must get at least `length`. One step up is always enough,
// but only a loop can be proved to get there.
fn sum_rounded_up(start: F64, length: F64) -> F64 {
  claim if start.is_finite() and length.is_finite() { result - start >= length }

  var end = start + length
  while end - start < length { end = end.nextafter(F64.infinity()) }
  end
}

// Leaves out any page that shows nothing but overlap. A route can get one if it needs another page
// by no more than rounding, and two joins then move to the same side of a landmark.
pub fn Joins.without_idle_pages(self, line: Line) -> Joins {
  (first, last) = outer_joins(line.route.whole(), @overlap)
  var places = List<F64>()
  for place in @places {
    if leaves_no_idle_page(line, places.last() else first, place, last) { places.push(place) }
  }

  Joins { places, overlap: @overlap }
}

// Returns the joins that a page with this stretch would have, if it had a neighbor on each side.
pub fn outer_joins(stretch: Stretch, overlap: F64) -> (F64, F64) {
  (stretch.start + overlap / 2.0, stretch.end - overlap / 2.0)
}

// Whether a page between two joins would show nothing but overlap, to within rounding.
pub fn is_idle(line: Line, from: F64, to: F64) -> Bool { to <= from + line.rounding.grain() }

// Whether a join between two others leaves more than overlap on both of its pages. The second test
// measures back from `last`, and has to stay so: `is_idle` can round to the other side of a tie.
pub fn leaves_no_idle_page(line: Line, first: F64, join: F64, last: F64) -> Bool {
  not is_idle(line, first, join) and join < last - line.rounding.grain()
}
