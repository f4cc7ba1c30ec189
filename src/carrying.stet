// Puts side trails on the main pages that have room for them.
import ./line { Line }
import ./network { Branch, Network, has_no_repeats }
import ./options { Options }
import ./page { Page, are_well_made, home_of, pages_including }
import ./placement { Fit, fit_at, is_allowed, place_among }
import ./route { Stretch }

// Offers the side trails to the main route's `pages` in order of leaving, and returns those that
// none can carry.
pub fn carry_side_trails(network: Network, edit pages: List<Page>) -> List<Int> {
  proved require are_well_made(pages, network.main.options, 0)

  claim are_well_made(pages, network.main.options, 0) and pages.size == old pages.size
  claim every at, sheet in pages { sheet.side_trail == (old pages)[at].side_trail }
  claim if has_no_repeats(network.order) { has_no_repeats(result) }

  var fits = Map<Int, Fit>(), left_over = List<Int>()
  for position, side_trail in network.order {
    invariant every index in left_over { network.order[..position].has(index) }

    if not carry(network, side_trail, edit pages, edit fits) { left_over.push(side_trail) }
  }

  left_over
}

// Gives a side trail to the first page that can carry it, or returns false. `fits` has all that a
// page holds, by the page's index, so that none of it is measured twice.
fn carry(
  network: Network,
  side_trail: Int,
  edit pages: List<Page>,
  edit fits: Map<Int, Fit>,
) -> Bool {
  spec options = network.main.options.value
  proved require are_well_made(pages, options, 0) and are_allowed(fits, options)

  claim are_well_made(pages, options, 0) and are_allowed(fits, options)
  claim pages.size == old pages.size
  claim every at, sheet in pages { sheet.side_trail == (old pages)[at].side_trail }

  main = network.main
  branch = network.branches[side_trail]
  for at in candidates_for(main, pages, branch) {
    invariant identical(pages, old pages) and are_allowed(fits, options)

    held = fits.get_or_insert_by(at, () => fit_of_stretch(main, pages[at]))
    fit = held.including(main, branch.line.route.points) else continue
    (frame, legend) = place_among(network, main, [fit])
    if legend is none and pages[at].legend is not none { continue }
    prove is_allowed(fit.rotation, options)
    fits[at] = fit
    pages[at].move_to(main, frame, legend)
    pages[at].carries.push(side_trail)
    return true
  }

  false
}

// Returns the indexes of the pages whose stretch includes each of a side trail's junctions, in the
// order that they're tried.
fn candidates_for(main: Line, pages: [Page], branch: Branch) -> List<Int> {
  var candidates = pages_including(main, pages, branch.leaves)
  if branch.rejoins is some(junction) {
    with_rejoining = pages_including(main, pages, junction)
    candidates.retain(at => with_rejoining.has(at))
  }

  home = home_of(main, pages, branch.leaves)
  candidates.sorted_by(at => at != home)
}

fn fit_of_stretch(main: Line, sheet: Page) -> Fit {
  claim identical(result.rotation, sheet.frame.rotation)

  points = main.route.points_of(Stretch { start: sheet.start, end: sheet.end })
  fit_at(main, points, sheet.frame.rotation) else panic("a page doesn't hold its stretch")
}

spec fn are_allowed(fits: Map<Int, Fit>, options: Options) -> Bool {
  every _, fit in fits { is_allowed(fit.rotation, options) }
}
