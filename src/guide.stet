// Puts the main route and its side trails into one run of pages.
import ./carrying { carry_side_trails }
import ./forward { turn_forward }
import ./junction_marks { marks_by_page }
import ./legend_room { make_room_for_legends }
import ./line { Line }
import ./network { Network }
import ./options { Problem, is_about_bridged_trail, is_limit }
import ./page { Page, are_well_made, pages_for }
import ./walker { Walker }

pub fn plan_guide(network: Network) -> List<Page> fails Problem {
  spec options = network.main.options.value
  proved require network.is_for(options)

  claim if succeeds { are_well_made(result, options, 0) }
  claim if succeeds and options.max_pages is some(limit) { result.size <= limit }
  claim if fails problem {
    is_limit(problem) or is_about_bridged_trail(problem, options)
  }

  var pages = plan_line(network, network.main, none, 0)
  left_over = carry_side_trails(network, edit pages)
  for position, index in left_over {
    invariant pages.size >= 1 and pages[pages.size - 1].side_trail == left_over.get(position - 1)
    invariant are_well_made(pages, options, 0)

    line = network.branches[index].line
    own = plan_line(network, line, index, pages.size) catch :overlap_too_long(start) {
      fail :side_trail_overlap_too_long(index, start)
    }

    pages.append(own)
  }

  if network.main.options.read_forward { turn_forward(network, edit pages) }
  marks = marks_by_page(network, pages)
  for at in 0..pages.size { pages[at].junctions = marks[at] }

  pages
}

// Plans the pages of the main route, or the ones that a side trail has to itself.
fn plan_line(network: Network, line: Line, side_trail: Int?, pages_before: Size) -> List<Page>
    fails Problem {
  proved require if side_trail is some(index) { 0 <= index < line.options.side_trails.size }

  claim if succeeds { are_well_made(result, line.options, pages_before) }
  claim if succeeds {
    every sheet in result { sheet.side_trail == side_trail }
  }

  claim if succeeds and line.options.max_pages is some(limit) {
    pages_before + result.size <= limit
  }

  claim if fails problem { is_limit(problem) }

  walker = Walker.new(line)
  fewest = walker.extend(line.options.overlap, line.options.max_pages, pages_before)
  even = walker.even_out(walker.turn_pages(line, fewest))
  clear = walker.avoid_landmarks(line, fewest, even).without_idle_pages(line)
  joins = make_room_for_legends(network, line, walker, clear)
  pages = pages_for(network, line, joins, side_trail, pages_before)
  if line.options.max_pages is some(limit) and pages_before + pages.size > limit {
    fail :too_many_pages(limit)
  }

  pages
}
