// Marks each junction on the main pages that have it, and on its side trail's own pages.
import ./geometry { onto_axis }
import ./junction { Junction }
import ./network { Network }
import ./page { JunctionKind, JunctionMark, Page, home_of, pages_including }

// One end of a side trail, where it meets the main route.
data TrailEnd { side_trail: Int, kind: JunctionKind, junction: Junction }

// Returns the marks for each page, in order. The main route's pages have to come first.
pub fn marks_by_page(network: Network, pages: [Page]) -> List<List<JunctionMark>> {
  main_pages = pages[..pages.partition_point(sheet => sheet.side_trail is none)]
  showing = pages_by_side_trail(network, pages)
  var marks = List.filled(pages.size, List<JunctionMark>())
  for end in ends_in_order(network) {
    shown_on = showing[end.side_trail]
    target = match end.kind {
      :leaves => shown_on[0]
      :rejoins => shown_on[shown_on.size - 1]
    }

    for at in pages_including(network.main, main_pages, end.junction) {
      marks[at].push(mark_for(network, end, pages[at], pages[target]))
    }

    if pages[target].side_trail is not none {
      home = home_of(network.main, main_pages, end.junction)
      marks[target].push(mark_for(network, end, pages[target], pages[home]))
    }
  }

  marks
}

// For each side trail, lists the indexes of its own pages, or that of the page which carries it.
fn pages_by_side_trail(network: Network, pages: [Page]) -> List<List<Int>> {
  var showing = List.filled(network.branches.size, List<Int>())
  for at, sheet in pages {
    if sheet.side_trail is some(side_trail) { showing[side_trail].push(at) }
    for side_trail in sheet.carries { showing[side_trail].push(at) }
  }

  showing
}

// The sort is stable, so ties are in order of index, and then leaving comes before rejoining.
fn ends_in_order(network: Network) -> List<TrailEnd> {
  var ends = List<TrailEnd>()
  for side_trail, branch in network.branches {
    ends.push(TrailEnd { side_trail, kind: :leaves, junction: branch.leaves })
    if branch.rejoins is some(junction) {
      ends.push(TrailEnd { side_trail, kind: :rejoins, junction })
    }
  }

  ends.sorted_by(end => end.junction.distance)
}

fn mark_for(network: Network, end: TrailEnd, sheet: Page, named: Page) -> JunctionMark {
  line = network.branches[end.side_trail].line
  tolerance = network.rounding_with_main(line).tolerance()
  heading = match end.kind {
    :leaves => line.heading_around(0.0, tolerance)
    :rejoins => line.heading_around(line.route.length(), tolerance)
  }

  JunctionMark {
    side_trail: end.side_trail,
    kind: end.kind,
    page: named.number,
    distance: end.junction.distance,
    at: sheet.frame.to_paper(end.junction.at),
    heading: onto_axis(heading, sheet.frame.axis()),
  }
}
