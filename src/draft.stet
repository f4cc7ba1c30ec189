// A line's joins while they're revised. It takes no change that would cost a page its legend, or
// any of the overlap that was asked for.
import ./joins { Joins, is_idle, outer_joins, stretch_between }
import ./line { Line }
import ./network { Network }
import ./placement { Fit, fit_at, fits_of, place_among }

// Puts `places` where `count` joins were, from the one at `index` on.
pub data Change { index: Int, count: Int, places: List<F64> }

// How a page would be laid. `rank` is the index of its rotation, so lower is more wanted.
pub data Outcome { rank: Int, has_legend: Bool }

pub type Draft {
  network: read Network,
  pub readonly line: read Line,
  pub readonly joins: Joins,
  // The overlaps that the joins may narrow to, widest first.
  steps: List<F64>,
  // These are by the bits of a stretch's ends. The search for a corner is too slow to repeat.
  outcomes: Map<(u64, u64), Outcome?> = Map(),
  // A place on each page that has kept the overlaps from narrowing.
  obstacles: List<F64> = [],
}

pub fn Draft.new(network: Network, line: Line, take joins: Joins, steps: [F64]) -> Draft {
  require steps.all(step => step >= line.options.overlap)

  Draft { network, line, joins, steps: steps.sorted_by(step => -step) }
}

// Returns the overlap that the joins have, and then each narrower one that they may take.
pub fn Draft.overlaps(self) -> List<F64> {
  [@joins.overlap] + @steps.filter(step => step < @joins.overlap)
}

// Makes the change that needs the most wanted rotations, of those that can be made, or returns
// false. The first wins a tie.
pub fn Draft.make_best(edit self, changes: [Change]) -> Bool {
  ranked = changes.map(change => (@worst_rank(change, @line.options.overlap), change))
  ranked.sorted_by(((rank, _)) => rank else Int.max_value()).any(((_, change)) => @make(change))
}

// Makes a change at the widest overlap that allows it, or returns false.
pub fn Draft.make(edit self, change: Change) -> Bool {
  @overlaps().any(overlap => @make_at(change, overlap))
}

// Narrows the overlaps and moves no join, or returns false.
pub fn Draft.narrow_to(edit self, overlap: F64) -> Bool {
  require @line.options.overlap <= overlap <= @joins.overlap

  if not @can_narrow(overlap, none) { return false }
  @joins.overlap = overlap
  true
}

fn Draft.make_at(edit self, change: Change, overlap: F64) -> Bool {
  if @worst_rank(change, overlap) is none or not @can_narrow(overlap, change) { return false }

  @joins.places.replace_range(change.index, change.index + change.count, change.places)
  @joins.overlap = overlap
  true
}

// Returns the worst rank among a change's pages, or none if one can't be laid or would lose its
// legend. If there would be fewer pages, each of those needs a legend.
fn Draft.worst_rank(edit self, change: Change, overlap: F64) -> Int? {
  var from = @joins.places.get(change.index - 1), worst = 0
  for offset in 0..=change.places.size {
    to = change.places.get(offset) else @joins.places.get(change.index + change.count)
    needs_legend = change.places.size < change.count or @has_legend(change.index + offset)
    worst = max(worst, try @rank_between(from, to, overlap, needs_legend))
    from = to
  }

  worst
}

// Returns the rank of a new page between two joins, or none if it would show nothing but overlap,
// not fit, or lack a legend that it needs.
pub fn Draft.rank_between(
  edit self,
  from: F64?,
  to: F64?,
  overlap: F64,
  needs_legend: Bool,
) -> Int? {
  (first, last) = outer_joins(@line.route.whole(), overlap)
  if is_idle(@line, from else first, to else last) { return none }
  outcome = try @outcome_between(from, to, overlap)
  if needs_legend and not outcome.has_legend { none } else { outcome.rank }
}

// A shorter stretch has other slides, so narrowing can cost any page its corner. This leaves out
// the pages that `change` replaces.
fn Draft.can_narrow(edit self, overlap: F64, change: Change?) -> Bool {
  if overlap == @joins.overlap { return true }

  // Otherwise one such page would cost each change a pass over the whole line.
  suspects = @obstacles.map(place => @joins.places.partition_point(join => join <= place))
  if suspects.any(page => @is_obstacle(page, change, overlap)) { return false }

  for page in 0..=@joins.places.size {
    if not @is_obstacle(page, change, overlap) { continue }
    @obstacles.push(@joins.places.get(page - 1) else 0.0)
    return false
  }

  true
}

fn Draft.is_obstacle(edit self, page: Int, change: Change?, overlap: F64) -> Bool {
  if change is some(made) and made.index <= page <= made.index + made.count { return false }
  narrowed = @outcome_of(page, overlap) else return true
  not narrowed.has_legend and @has_legend(page)
}

// `page` counts from 0.
pub fn Draft.outcome_now(edit self, page: Int) -> Outcome {
  @outcome_of(page, @joins.overlap) else panic("a page doesn't hold its stretch")
}

pub fn Draft.has_legend(edit self, page: Int) -> Bool { @outcome_now(page).has_legend }

pub fn Draft.outcome_of(edit self, page: Int, overlap: F64) -> Outcome? {
  @outcome_between(@joins.places.get(page - 1), @joins.places.get(page), overlap)
}

// Returns none if no rotation holds the page between two joins.
fn Draft.outcome_between(edit self, from: F64?, to: F64?, overlap: F64) -> Outcome? {
  stretch = stretch_between(from, to, overlap, @line.route.length())
  @outcomes.get_or_insert_by(
    (stretch.start.bits(), stretch.end.bits()),
    () => outcome_for(@network, @line, fits_of(@line, stretch)),
  )
}

// Of the more wanted rotations that don't hold a page now, returns the rank of the first that would
// hold it with a legend at the overlap that was asked for.
pub fn Draft.rank_if_freed(edit self, page: Int) -> Int? {
  rank = @outcome_now(page).rank
  (from, to) = (@joins.places.get(page - 1), @joins.places.get(page))
  route = @line.route
  now = route.points_of(stretch_between(from, to, @joins.overlap, route.length()))
  least = route.points_of(stretch_between(from, to, @line.options.overlap, route.length()))
  too_tight = @line.options.rotations[..rank].filter(turn => fit_at(@line, now, turn) is none)
  outcome =
    try outcome_for(@network, @line, too_tight.filter_map(turn => fit_at(@line, least, turn)))
  if outcome.has_legend { outcome.rank } else { none }
}

fn outcome_for(network: Network, line: Line, fits: [Fit]) -> Outcome? {
  if fits.is_empty() { return none }
  (frame, legend) = place_among(network, line, fits)
  rank = line.options.rotations.find(frame.rotation) else panic("a rotation isn't allowed")
  Outcome { rank, has_legend: legend is not none }
}
