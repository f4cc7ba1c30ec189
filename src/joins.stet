// Where each page of a line hands over to the next, and the stretches that this gives the pages.
//
// A join is the middle of the stretch that two pages share, as a distance along the line.
import ./line { Line }
import ./route { Stretch }

// How much of the evened overlap's surplus to keep, in the order that they're tried.
const surplus_fractions = [0.75, 0.5, 0.25, 0.0]

// There's one more page than there are joins, and each join has the same overlap.
pub data Joins { places: List<F64>, overlap: F64 }

// Returns the stretch that each page has to show.
pub fn Joins.stretches(self, length: F64) -> List<Stretch> {
  claim result.size == @places.size + 1

  // Wherever the joins are, rounding opens no gap between the pages and takes none of the overlap.
  claim result[0].start == 0.0 and identical(result[@places.size].end, length)
  claim if @is_finite() {
    every index in 1..result.size { hands_over(result[index - 1], result[index].start, @overlap) }
  }

  var stretches = List<Stretch>(), start = 0.0
  for done, place in @places {
    invariant stretches.size == done
    invariant if done == 0 { start == 0.0 } else { stretches[0].start == 0.0 }
    invariant if @is_finite() { 0.0 <= start < F64.infinity() }
    invariant if @is_finite() and done > 0 { hands_over(stretches[done - 1], start, @overlap) }
    invariant if @is_finite() {
      every index in 1..done {
        hands_over(stretches[index - 1], stretches[index].start, @overlap)
      }
    }

    next_start = max(place - @overlap / 2.0, start)
    stretches.push(Stretch { start, end: sum_rounded_up(next_start, @overlap) })
    start = next_start
  }

  stretches.push(Stretch { start, end: length })
  stretches
}

// Returns one of those stretches, for joins that are in order. A line's first page has no join to
// come `from`, and its last has none to go `to`.
pub fn stretch_between(from: F64?, to: F64?, overlap: F64, length: F64) -> Stretch {
  start = from.map(join => max(join - overlap / 2.0, 0.0)) else 0.0
  end = to.map(join => sum_rounded_up(max(join - overlap / 2.0, start), overlap)) else length
  Stretch { start, end }
}

// Returns the overlaps that the joins may narrow to, down to the one that was asked for.
pub fn Joins.narrower_overlaps(self, line: Line) -> List<F64> {
  surplus = @overlap - line.options.overlap
  surplus_fractions.map(fraction => line.options.overlap + surplus * fraction)
}

spec fn Joins.is_finite(self) -> Bool {
  0.0 <= @overlap < F64.infinity() and every place in @places { place.is_finite() }
}

spec fn hands_over(earlier: Stretch, next_start: F64, overlap: F64) -> Bool {
  earlier.start <= next_start and earlier.end - next_start >= overlap
}

// A caller who subtracts `start` again must get at least `length`. One step up is always enough,
// but only a loop can be proved to get there.
fn sum_rounded_up(start: F64, length: F64) -> F64 {
  claim if start.is_finite() and length.is_finite() { result - start >= length }

  var end = start + length
  while end - start < length { end = end.nextafter(F64.infinity()) }
  end
}

// Leaves out any page that shows nothing but overlap. A route can get one if it needs another page
// by no more than rounding, and two joins then move to the same side of a landmark.
pub fn Joins.without_idle_pages(self, line: Line) -> Joins {
  (first, last) = (@overlap / 2.0, line.route.length() - @overlap / 2.0)
  var places = List<F64>()
  for place in @places {
    if (places.last() else first) + line.rounding.grain() < place < last - line.rounding.grain() {
      places.push(place)
    }
  }

  Joins { places, overlap: @overlap }
}
