// Decides where each page hands over to the next.
//
// A join is the middle of the stretch that two pages share, as a distance along the route. Every
// step here rests on one fact: a page that starts later never has to end sooner.
import ./job { Job }
import ./options { Problem }
import ./reach { Gauge }
import ./route { Route, Stretch }

// There's one more page than there are joins, and each join has the same overlap.
pub data Joins { places: List<F64>, overlap: F64 }

// Returns the stretch that each page has to show.
pub fn Joins.stretches(self, length: F64) -> List<Stretch> {
  var stretches = List<Stretch>(), start = 0.0
  for place in @places {
    next_start = max(place - @overlap / 2.0, start)
    stretches.push(Stretch { start, end: sum_rounded_up(next_start, @overlap) })
    start = next_start
  }

  stretches.push(Stretch { start, end: length })
  stretches
}

// A caller who subtracts `start` again must get at least `length`.
fn sum_rounded_up(start: F64, length: F64) -> F64 {
  end = start + length
  if end - start >= length { end } else { end.nextafter(F64.infinity()) }
}

pub type Walker { route: Route, gauge: Gauge }

pub fn Walker.new(job: Job) -> Walker {
  Walker { route: job.route, gauge: Gauge.new(job.room, job.options.rotations, job.grain) }
}

// Extends each page as far as it can go, which takes the fewest pages.
pub fn Walker.extend(self, overlap: F64, max_pages: Int?) -> Joins fails Problem {
  var places = List<F64>(), start = 0.0
  loop {
    if max_pages is some(limit) and places.size >= limit { fail :too_many_pages(limit) }
    end = @gauge.reach(@route, start)
    if end == @route.length() { return Joins { places, overlap } }

    // A page that holds just the overlap may still creep forward by rounding, almost without end.
    if end - start <= overlap * (1.0 + 1e-6) { fail :overlap_too_long(start) }
    places.push(end - overlap / 2.0)
    start = end - overlap
  }
}
