// Covers a long winding path with few fixed-size pages at one scale.

pub module

import ./src/audit { is_gapless, passes_audit }
import ./src/coverage { has_ordinary_units, shows_all }
import ./src/frame as frames
import ./src/geometry
import ./src/job { Job }
import ./src/joins { Walker }
import ./src/legend
import ./src/legend_room { make_room_for_legends }
import ./src/network { Network }
import ./src/options as request
import ./src/page { is_in_sequence, pages_for }
import ./src/placement { is_as_asked, is_fair_legend }

pub type Point = geometry.Point
pub type Dimensions = geometry.Dimensions
pub type Options = request.Options
pub type Landmark = request.Landmark
pub type SideTrail = request.SideTrail
pub type Problem = request.Problem
pub type Frame = frames.Frame
pub type Page = page.Page
pub type Mark = page.Mark
pub type Legend = legend.Legend
pub type Corner = legend.Corner

// Returns the pages that cover a path, in travel order. The path runs straight from each point to
// the next, on a flat plane.
pub fn plan(path: [Point], options: Options) -> List<Page> fails Problem {
  claim if succeeds { is_in_sequence(result) }
  claim if succeeds {
    every sheet in result { is_as_asked(sheet.frame, options) }
  }

  claim if succeeds {
    every sheet in result { is_fair_legend(sheet.legend, sheet.frame, options) }
  }

  claim if succeeds and options.max_pages is some(limit) { result.size <= limit }

  // An invalid request is refused, and a valid one is never called invalid.
  claim if request.is_valid(path, options) {
    if fails problem {
      request.is_limit(problem) or request.is_about_bridged_trail(problem, options)
    }
  } else {
    fails
  }

  // These hold because every plan is audited before it's returned. That the search always gets past
  // the audit is only tested.
  claim if succeeds { passes_audit(Job.new(path, options), result) }
  claim if succeeds {
    is_gapless(result, Job.new(path, options).route.length(), options.overlap)
  }

  claim if succeeds and has_ordinary_units(options) { shows_all(result, path, options) }

  network = Network.new(path, options)
  job = network.main
  walker = Walker.new(job)
  fewest = walker.extend(options.overlap, options.max_pages)
  even = walker.even_out(walker.turn_pages(job, fewest))
  clear = walker.avoid_landmarks(job, fewest, even).without_idle_pages(job)
  pages = pages_for(network, job, make_room_for_legends(network, job, clear))
  if options.max_pages is some(limit) and pages.size > limit { fail :too_many_pages(limit) }
  if not passes_audit(job, pages) { panic("the planned pages failed their audit") }
  proof if has_ordinary_units(options) { coverage.audited_pages_show_all(job, path, pages) }
  pages
}

// Returns 0, step, -step and so on, out to `limit` degrees each way. As `rotations`, that keeps
// the pages as upright as they can be. A limit of 90 gives a page every shape that it can cover.
pub fn rotations_within(limit: F64, step: F64 = 1.0) -> List<F64> {
  require 0.0 <= limit <= 180.0, step > 0.0

  var rotations: List<F64> = [0.0]
  steps = (limit / step).ceil().to_int() else panic("the step is too small to count")
  for count in 1..=steps {
    turn = min(F64(count) * step, limit)
    rotations.extend([turn, -turn])
  }

  rotations
}
