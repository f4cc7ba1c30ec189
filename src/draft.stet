// A line's joins while they're revised. It takes no change that would cost a page its legend, or
// any of the overlap that was asked for.
import ./joins { Joins, is_idle, outer_joins, stretch_between }
import ./line { Line }
import ./placement { fit_at }
import ./route { Stretch }
import ./trials { Outcome, Trials }

// Puts `places` where `count` joins were, from the one at `index` on.
pub type Change { index: Int, count: Int, places: List<F64> }

// Makes one page of the two that meet at a join.
pub fn Change.drop_join(index: Int) -> Change { Change { index, count: 1, places: [] } }

// Takes out a page, whose neighbors then meet at `join`.
pub fn Change.drop_page(page: Int, join: F64) -> Change {
  Change { index: page - 1, count: 2, places: [join] }
}

// Moves joins that are in a row, from the one at `first` on.
pub fn Change.move_joins(first: Int, take places: List<F64>) -> Change {
  Change { index: first, count: places.size, places }
}

pub type Draft {
  trials: Trials,
  pub readonly line: read Line,
  pub readonly joins: Joins,
  // The overlaps that the joins may narrow to, widest first.
  steps: List<F64>,
  // A place on each page that has kept the overlaps from narrowing.
  obstacles: List<F64> = [],
}

pub fn Draft.new(take trials: Trials, take joins: Joins, steps: [F64]) -> Draft {
  require steps.all(step => step >= trials.line.options.overlap)

  Draft { line: trials.line, trials, joins, steps: steps.sorted_by(step => -step) }
}

// Returns a page's stretch, at the joins that it has and any overlap. `page` counts from 0.
fn Draft.stretch_of(self, page: Int, overlap: F64) -> Stretch {
  (from, to) = (@joins.places.get(page - 1), @joins.places.get(page))
  stretch_between(from, to, overlap, @line.route.length())
}

pub fn Draft.outcome_of(edit self, page: Int, overlap: F64) -> Outcome? {
  @trials.outcome(@stretch_of(page, overlap))
}

pub fn Draft.has_legend(edit self, page: Int) -> Bool {
  @trials.has_legend(@stretch_of(page, @joins.overlap))
}

// Returns the overlap that the joins have, and then each narrower one that they may take.
pub fn Draft.overlaps(self) -> List<F64> {
  [@joins.overlap] + @steps.filter(step => step < @joins.overlap)
}

// Makes the change that needs the most wanted rotations, of those that can be made, or returns
// false. The first wins a tie.
pub fn Draft.make_best(edit self, changes: [Change]) -> Bool {
  ranked = changes.map(change => (@worst_rank(change, @line.options.overlap), change))
  for (_, change) in ranked.sorted_by(((rank, _)) => rank else Int.max_value()) {
    if @make(change) { return true }
  }

  false
}

// Makes a change at the widest overlap that allows it, or returns false.
pub fn Draft.make(edit self, change: Change) -> Bool {
  for overlap in @overlaps() {
    if @worst_rank(change, overlap) is none or not @can_narrow(overlap, change) { continue }
    @joins.places.replace_range(change.index, change.index + change.count, change.places)
    @joins.overlap = overlap
    return true
  }

  false
}

// Narrows the overlaps and moves no join, or returns false.
pub fn Draft.narrow_to(edit self, overlap: F64) -> Bool {
  require @line.options.overlap <= overlap <= @joins.overlap

  if not @can_narrow(overlap, none) { return false }
  @joins.overlap = overlap
  true
}

// Returns the worst rank among a change's pages, or none if one can't be laid or would lose its
// legend. If there would be fewer pages, each of those needs a legend.
fn Draft.worst_rank(edit self, change: Change, overlap: F64) -> Int? {
  var from = @joins.places.get(change.index - 1), worst = 0
  for offset in 0..=change.places.size {
    to = change.places.get(offset) else @joins.places.get(change.index + change.count)
    needs_legend = change.places.size < change.count or @has_legend(change.index + offset)
    worst = max(worst, try @rank_between(from, to, overlap, needs_legend))
    from = to
  }

  worst
}

// Returns the rank of a new page between two joins, or none if it would show nothing but overlap,
// not fit, or lack a legend that it needs.
pub fn Draft.rank_between(
  edit self,
  from: F64?,
  to: F64?,
  overlap: F64,
  needs_legend: Bool,
) -> Int? {
  (first, last) = outer_joins(@line.route.whole(), overlap)
  if is_idle(@line, from else first, to else last) { return none }
  outcome = try @trials.outcome(stretch_between(from, to, overlap, @line.route.length()))
  if needs_legend and not outcome.has_legend { none } else { outcome.rank }
}

// A shorter stretch has other slides, so narrowing can cost any page its corner. This leaves out
// the pages that `change` replaces.
fn Draft.can_narrow(edit self, overlap: F64, change: Change?) -> Bool {
  if overlap == @joins.overlap { return true }

  // Otherwise one such page would cost each change a pass over the whole line.
  suspects = @obstacles.map(place => @joins.places.partition_point(join => join <= place))
  if suspects.any(page => @is_obstacle(page, change, overlap)) { return false }

  for page in 0..=@joins.places.size {
    if not @is_obstacle(page, change, overlap) { continue }
    @obstacles.push(@joins.places.get(page - 1) else 0.0)
    return false
  }

  true
}

fn Draft.is_obstacle(edit self, page: Int, change: Change?, overlap: F64) -> Bool {
  if change is some(made) and made.index <= page <= made.index + made.count { return false }
  narrowed = @outcome_of(page, overlap) else return true
  not narrowed.has_legend and @has_legend(page)
}

// A page that has the rotation at `rank`, and is kept from the one at `wanted` by its overlaps.
pub data Turned { page: Int, rank: Int, wanted: Int }

// Says if a page is turned just for overlap that wasn't asked for. It wants the first of the better
// rotations that doesn't hold it now, but would hold it with a legend without that surplus.
pub fn Draft.turned_for_overlap(edit self, page: Int) -> Turned? {
  rank = @outcome_of(page, @joins.overlap)?.rank else panic("a page doesn't hold its stretch")
  now = @line.route.points_of(@stretch_of(page, @joins.overlap))
  least = @line.route.points_of(@stretch_of(page, @line.options.overlap))
  too_tight = @line.options.rotations[..rank].filter(turn => fit_at(@line, now, turn) is none)
  outcome = try @trials.outcome_among(too_tight.filter_map(turn => fit_at(@line, least, turn)))
  if outcome.has_legend { Turned { page, rank, wanted: outcome.rank } } else { none }
}
