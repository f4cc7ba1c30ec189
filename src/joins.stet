// Decides where each page hands over to the next.
//
// A join is the middle of the stretch that two pages share, as a distance along the route. Every
// step here rests on one fact: a page that starts later never has to end sooner.
import ./job { Job }
import ./options { Problem }
import ./reach { Gauge }
import ./route { Route, Stretch }

// This finds the overlap to a billionth of the first page's stretch.
const halvings = 30

// There's one more page than there are joins, and each join has the same overlap.
pub data Joins { places: List<F64>, overlap: F64 }

// Returns the stretch that each page has to show.
pub fn Joins.stretches(self, length: F64) -> List<Stretch> {
  var stretches = List<Stretch>(), start = 0.0
  for place in @places {
    next_start = max(place - @overlap / 2.0, start)
    stretches.push(Stretch { start, end: sum_rounded_up(next_start, @overlap) })
    start = next_start
  }

  stretches.push(Stretch { start, end: length })
  stretches
}

// A caller who subtracts `start` again must get at least `length`.
fn sum_rounded_up(start: F64, length: F64) -> F64 {
  end = start + length
  if end - start >= length { end } else { end.nextafter(F64.infinity()) }
}

// Walks a route a page at a time, in either direction.
pub type Walker { route: Route, backward: Route, gauge: Gauge }

pub fn Walker.new(job: Job) -> Walker {
  gauge = Gauge.new(job.room, job.options.rotations, job.grain)
  Walker { route: job.route, backward: job.route.reversed(), gauge }
}

// Extends each page as far as it can go, which takes the fewest pages.
pub fn Walker.extend(self, overlap: F64, max_pages: Int?) -> Joins fails Problem {
  var places = List<F64>(), join = overlap / 2.0
  loop {
    if max_pages is some(limit) and places.size >= limit { fail :too_many_pages(limit) }
    next = @latest_after(join, overlap) else return Joins { places, overlap }

    // A page that holds just the overlap may still creep forward by rounding, almost without end.
    if next - join <= overlap * 1e-6 { fail :overlap_too_long(join - overlap / 2.0) }
    places.push(next)
    join = next
  }
}

// Shares out what `extend` left unused on the last page, so that every join gets the same overlap.
pub fn Walker.even_out(self, fewest: Joins) -> Joins {
  latest = @widen(fewest)

  // Some slack can remain, where a slightly wider overlap would push a whole loop of the path off
  // its page. Each page takes its part of that.
  earliest = @earliest(latest)
  targets = List.filled_by(earliest.size, index => {
    share = F64(index + 1) / F64(earliest.size + 1)
    latest.places[index] - (latest.places[index] - earliest[index]) * share
  })

  @settle(latest, targets)
}

// Finds the widest overlap that needs no more pages, and returns the latest joins that have it.
fn Walker.widen(self, latest: Joins) -> Joins {
  first = latest.places.first() else return latest
  var best = latest, too_wide = first + latest.overlap / 2.0
  for _ in 0..halvings {
    overlap = (best.overlap + too_wide) / 2.0
    if @latest(latest.places.size, overlap) is some(wider) {
      best = wider
    } else {
      too_wide = overlap
    }
  }

  best
}

// Puts each of `count` joins as late as it can be, or returns none if the route needs more.
fn Walker.latest(self, count: Int, overlap: F64) -> Joins? {
  var places = List<F64>(), join = overlap / 2.0
  for _ in 0..count {
    next = try @latest_after(join, overlap)
    if next <= join { return none }
    places.push(next)
    join = next
  }

  if @latest_after(join, overlap) is none { Joins { places, overlap } } else { none }
}

fn Walker.earliest(self, latest: Joins) -> List<F64> {
  @settle(latest, List.filled(latest.places.size, 0.0)).places
}

// Puts each join as near its target as the pages allow, working back from the end of the route.
fn Walker.settle(self, latest: Joins, targets: [F64]) -> Joins {
  var places = copy latest.places, join = @route.length() - latest.overlap / 2.0
  for index, target in reverse targets {
    // The latest place is known to work, so it wins if rounding makes the two limits cross.
    high = min(latest.places[index], join)
    low = min(@earliest_before(join, latest.overlap), high)
    join = target.clamp(low, high)
    places[index] = join
  }

  Joins { places, overlap: latest.overlap }
}

// Returns the latest place for the join after this one, or none if one page reaches the end. The
// first page acts as if it followed a join at half the overlap.
fn Walker.latest_after(self, join: F64, overlap: F64) -> F64? {
  end = @gauge.reach(@route, join - overlap / 2.0)
  if end == @route.length() { none } else { end - overlap / 2.0 }
}

fn Walker.earliest_before(self, join: F64, overlap: F64) -> F64 {
  length = @route.length()
  length - @gauge.reach(@backward, length - (join + overlap / 2.0)) + overlap / 2.0
}
