// Tries laying a page over a stretch, to see which rotation it takes and whether it has a legend.
import ./line { Line }
import ./network { Network }
import ./placement { Fit, fits_of, place_among }
import ./route { Stretch }

// How a page would be laid. `rank` is the index of its rotation, so lower is more wanted.
pub data Outcome { rank: Int, has_legend: Bool }

pub type Trials {
  network: read Network,
  pub readonly line: read Line,
  // These are by the bits of a stretch's ends. The search for a corner is too slow to repeat.
  outcomes: Map<(u64, u64), Outcome?> = Map(),
}

pub fn Trials.new(network: Network, line: Line) -> Trials { Trials { network, line } }

// Returns none if no rotation holds the stretch.
pub fn Trials.outcome(edit self, stretch: Stretch) -> Outcome? {
  key = (stretch.start.bits(), stretch.end.bits())
  if @outcomes.get(key) is some(known) { return known }
  outcome = @outcome_among(fits_of(@line, stretch))
  @outcomes[key] = outcome
  outcome
}

// Does the same for a page that may only take these fits, with the most wanted first.
pub fn Trials.outcome_among(self, fits: [Fit]) -> Outcome? {
  if fits.is_empty() { return none }
  (frame, legend) = place_among(@network, @line, fits)
  rank = @line.options.rotations.find(frame.rotation) else panic("a rotation isn't allowed")
  Outcome { rank, has_legend: legend is not none }
}

// The stretch has to be one that a page is known to hold, or a part of one.
pub fn Trials.has_legend(edit self, stretch: Stretch) -> Bool {
  @outcome(stretch)?.has_legend else panic("a page doesn't hold its stretch")
}
