// Puts the main route and its side trails into one run of pages.
import ./carrying { carry_side_trails }
import ./job { Job }
import ./joins { Walker }
import ./junction_marks { marks_by_page }
import ./legend_room { make_room_for_legends }
import ./network { Network }
import ./options { Problem }
import ./page { Page, pages_for }

pub fn plan_guide(network: Network) -> List<Page> fails Problem {
  var pages = plan_line(network, network.main, none, 0)
  left_over = carry_side_trails(network, edit pages)
  for index in left_over {
    job = network.branches[index].job
    own = plan_line(network, job, index, pages.size) catch :overlap_too_long(start) {
      fail :side_trail_overlap_too_long(index, start)
    }

    pages.append(own)
  }

  marks = marks_by_page(network, pages)
  for at in 0..pages.size { pages[at].junctions = marks[at] }
  pages
}

// Plans the pages of the main route, or the ones that a side trail has to itself.
fn plan_line(network: Network, job: Job, side_trail: Int?, pages_before: Size) -> List<Page>
    fails Problem {
  walker = Walker.new(job)
  fewest = walker.extend(job.options.overlap, job.options.max_pages, pages_before)
  even = walker.even_out(walker.turn_pages(job, fewest))
  clear = walker.avoid_landmarks(job, fewest, even).without_idle_pages(job)
  joins = make_room_for_legends(network, job, clear)
  pages = pages_for(network, job, joins, side_trail, pages_before)
  if job.options.max_pages is some(limit) and pages_before + pages.size > limit {
    fail :too_many_pages(limit)
  }

  pages
}
