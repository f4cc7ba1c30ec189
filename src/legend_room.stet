// Shortens the pages that have no clear corner for the legend.
import ./job { Job }
import ./joins { Joins }
import ./placement { place }
import ./route { Stretch }
import ./zones { Zones }

// How much of the evened overlap's surplus to keep, in the order that they're tried.
const surplus_fractions = [0.75, 0.5, 0.25, 0.0]

// How far between its two joins a page may be split, in the order that they're tried.
const split_fractions = [0.5, 0.375, 0.625, 0.25, 0.75, 0.125, 0.875]

// First gives up overlap that wasn't asked for, which costs nothing, and then splits pages.
pub fn make_room_for_legends(job: Job, joins: Joins) -> Joins {
  if job.options.legend is none { return joins }
  var best = copy joins, count = count_without_legend(job, joins)
  surplus = joins.overlap - job.options.overlap
  for fraction in surplus_fractions {
    if count == 0 { return best }
    narrower = Joins { ..joins, overlap: job.options.overlap + surplus * fraction }
    narrower_count = count_without_legend(job, narrower)
    if narrower_count < count {
      best = narrower
      count = narrower_count
    }
  }

  (split, left) = split_pages(job, best)
  if left == 0 or best.overlap == job.options.overlap { return split }

  // Both halves of a page have to hold the overlap, so a wide one can be all that stops a split.
  (narrow_split, narrow_left) = split_pages(job, Joins { ..joins, overlap: job.options.overlap })
  if narrow_left < left { narrow_split } else { split }
}

// Splits each page that has no clear corner in two, but only if both halves then have one. It also
// returns how many pages still have none.
fn split_pages(job: Job, joins: Joins) -> (Joins, Int) {
  zones = Zones.new(job)
  crowded = joins.stretches(job.route.length()).filter(stretch => not has_legend(job, stretch))
  splits = crowded.filter_map(stretch => split_for_legends(job, zones, stretch, joins.overlap))
  places = (joins.places + splits).sorted_by(join => join)
  (Joins { places, overlap: joins.overlap }, crowded.size - splits.size)
}

// Returns a join that's clear of the landmarks, and leaves a corner on the pages to both sides.
fn split_for_legends(job: Job, zones: Zones, stretch: Stretch, overlap: F64) -> F64? {
  between_joins = stretch.end - stretch.start - overlap
  if between_joins <= job.tolerance() { return none }
  for fraction in split_fractions {
    start = stretch.start + between_joins * fraction
    join = start + overlap / 2.0
    halves = [Stretch { ..stretch, end: start + overlap }, Stretch { ..stretch, start }]
    if zones.is_clear(join) and halves.all(half => has_legend(job, half)) { return join }
  }

  none
}

fn count_without_legend(job: Job, joins: Joins) -> Int {
  joins.stretches(job.route.length()).count(stretch => not has_legend(job, stretch))
}

fn has_legend(job: Job, stretch: Stretch) -> Bool { place(job, stretch).1 is not none }
