// Covers a long winding path with few fixed-size pages at one scale.

pub module

import ./src/audit {
  guide_passes_audit, is_gapless, marks_lead_to_junctions, pages_of, passes_audit,
}
import ./src/coverage { has_ordinary_units, shows_all, shows_side_trails }
import ./src/frame as frames
import ./src/geometry
import ./src/guide { plan_guide }
import ./src/legend
import ./src/line { Line }
import ./src/network { Network }
import ./src/options as request
import ./src/page { is_in_sequence }
import ./src/placement { is_as_asked, is_fair_legend }

pub type Point = geometry.Point
pub type Dimensions = geometry.Dimensions
pub type Options = request.Options
pub type Landmark = request.Landmark
pub type SideTrail = request.SideTrail
pub type Problem = request.Problem
pub type Frame = frames.Frame
pub type Page = page.Page
pub type Mark = page.Mark
pub type JunctionMark = page.JunctionMark
pub type JunctionKind = page.JunctionKind
pub type Legend = legend.Legend
pub type Corner = legend.Corner

// Returns the pages that cover a path, in travel order, and then any that its side trails need. The
// path runs straight from each point to the next, on a flat plane.
pub fn plan(path: [Point], options: Options) -> List<Page> fails Problem {
  claim if succeeds { is_in_sequence(result, 0) }
  claim if succeeds {
    every sheet in result {
      if sheet.side_trail is some(index) { 0 <= index < options.side_trails.size }
    }
  }

  claim if succeeds {
    every sheet in result { is_as_asked(sheet.frame, options) }
  }

  claim if succeeds {
    every sheet in result { is_fair_legend(sheet.legend, sheet.frame, options) }
  }

  claim if succeeds and options.max_pages is some(limit) { result.size <= limit }

  // An invalid request is refused, and a valid one is never called invalid.
  claim if request.is_valid(path, options) {
    if fails problem {
      request.is_limit(problem) or request.is_about_bridged_trail(problem, options)
    }
  } else {
    fails
  }

  // These hold because every plan is audited before it's returned. That the search always gets past
  // the audit is only tested.
  claim if succeeds {
    passes_audit(Line.new(path, options), pages_of(result, none))
  }

  claim if succeeds {
    is_gapless(pages_of(result, none), Line.new(path, options).route.length(), options.overlap)
  }

  claim if succeeds and has_ordinary_units(options) {
    shows_all(pages_of(result, none), path, options)
  }

  claim if succeeds and has_ordinary_units(options) {
    shows_side_trails(result, Network.new(path, options), options)
  }

  claim if succeeds {
    marks_lead_to_junctions(result, Line.new(path, options).route, options)
  }

  network = Network.new(path, options)
  pages = plan_guide(network)
  if not guide_passes_audit(network, pages) { panic("the planned pages failed their audit") }
  proof if has_ordinary_units(options) {
    coverage.audited_pages_show_all(network.main, path, pages_of(pages, none))
    coverage.audited_side_trails_are_shown(network, path, options, pages)
  }

  pages
}

// Returns 0, step, -step and so on, out to `limit` degrees each way. As `rotations`, that keeps
// the pages as upright as they can be. A limit of 90 gives a page every shape that it can cover.
pub fn rotations_within(limit: F64, step: F64 = 1.0) -> List<F64> {
  require 0.0 <= limit <= 180.0, step > 0.0

  var rotations: List<F64> = [0.0]
  steps = (limit / step).ceil().to_int() else panic("the step is too small to count")
  for count in 1..=steps {
    turn = min(F64(count) * step, limit)
    rotations.extend([turn, -turn])
  }

  rotations
}
