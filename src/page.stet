// The finished pages.
import ./frame { Frame }
import ./geometry { Point, direction_of, distance_between, onto_axis }
import ./job { Job }
import ./joins { Joins }
import ./legend { Legend }
import ./placement { place }
import ./route { Stretch }

pub data Page {
  // Pages count from 1, in travel order.
  number: Int,
  frame: Frame,
  // The page shows the path between these distances from its start, with the full margin.
  start: F64,
  end: F64,
  // "Continued from", which the first page lacks.
  previous: Mark?,
  // "Continues on", which the last page lacks.
  next: Mark?,
  // This is none if no legend was asked for, or if no corner of this page could be kept clear.
  legend: Legend?,
}

// Where the reader changes pages. Both pages mark the same place, in the middle of what they share.
pub data Mark {
  // The number of the other page.
  page: Int,
  // From the start of the path, in ground units.
  distance: F64,
  // On this page's paper.
  at: Point,
  // The direction of travel on this page's paper, as a unit vector.
  heading: Point,
  // The indexes of the landmarks whose clearance the join couldn't be moved out of.
  too_close_to: List<Int>,
}

pub fn pages_for(job: Job, joins: Joins) -> List<Page> {
  var pages = List<Page>()
  for index, stretch in joins.stretches(job.route.length()) {
    (frame, legend) = place(job, stretch)
    number = index + 1
    previous = joins.places.get(index - 1).map(join => mark_for(job, frame, join, number - 1))
    next = joins.places.get(index).map(join => mark_for(job, frame, join, number + 1))
    Stretch { start, end } = stretch
    pages.push(Page { number, frame, start, end, previous, next, legend })
  }

  pages
}

fn mark_for(job: Job, frame: Frame, distance: F64, page: Int) -> Mark {
  ground = job.route.point_at(distance)
  heading = onto_axis(job.route.heading_at(distance), direction_of(frame.rotation))
  var too_close_to = List<Int>()
  for index, landmark in job.options.landmarks {
    if distance_between(ground, landmark.at) < landmark.clearance { too_close_to.push(index) }
  }

  Mark { page, distance, at: frame.to_paper(ground), heading, too_close_to }
}
