// The finished pages.
import ./frame { Frame }
import ./job { Job }
import ./joins { Joins }
import ./placement { place }

pub data Page {
  // Pages count from 1, in travel order.
  number: Int,
  frame: Frame,
  // The page shows the path between these distances from its start, with the full margin.
  start: F64,
  end: F64,
}

pub fn pages_for(job: Job, joins: Joins) -> List<Page> {
  var pages = List<Page>()
  for index, stretch in joins.stretches(job.route.length()) {
    frame = place(job, stretch)
    pages.push(Page { number: index + 1, frame, start: stretch.start, end: stretch.end })
  }

  pages
}
