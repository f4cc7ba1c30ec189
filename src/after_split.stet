// Splitting a page for its legend gives a line room that its joins were planned without. This puts
// that room to use, by the rules under "After a split" in README.md.
import ./draft { Change, Draft, Turned }
import ./joins { Joins }
import ./line { Line }
import ./trials { Trials }
import ./walker { Walker }
import ./zones { Zones }

// Drops spare pages, moves close joins clear and gives pages better rotations, for as long as any
// of that can be done. `planned` are the joins from before the split.
pub fn revise_after_split(
  take trials: Trials,
  walker: Walker,
  zones: Zones,
  planned: Joins,
  split: Joins,
) -> Joins {
  steps = overlap_steps(trials.line, split)
  var draft = Draft.new(trials, split, steps)

  // One change can make way for another, so each sends this back to the first rule. Each takes away
  // a page, a close join or a step of overlap, so this ends.
  loop {
    var has_changed = drop_spare_pages(edit draft, zones, split.overlap)
    if not has_changed { has_changed = clear_close_joins(edit draft, walker, zones) }
    if not has_changed { has_changed = narrow_for_rotations(edit draft) }
    if not has_changed { return draft.joins }
    undo_needless_splits(edit draft, planned)
  }
}

// Besides the usual quarters, the overlaps may narrow to the least that a spare page's neighbors
// share.
fn overlap_steps(line: Line, joins: Joins) -> List<F64> {
  var steps = joins.narrower_overlaps(line), shares = List<F64>()
  for page in 1..joins.places.size {
    if shared_around(line, joins.places, page, joins.overlap) is some(share) { shares.push(share) }
  }

  if shares.min_by(share => share) is some(least) { steps.push(least) }
  steps
}

// Returns how much a page's two neighbors share, or none if that's less than was asked for.
fn shared_around(line: Line, places: [F64], page: Int, overlap: F64) -> F64? {
  share = overlap - (places[page] - places[page - 1])
  if share < line.options.overlap - line.rounding.tolerance_at_joins() { return none }
  max(share, line.options.overlap)
}

// Drops each page whose neighbors have legends and share the overlap, and says if there were any.
// What they shared at the `widest` overlap counts, so that narrowing for one page can't keep
// another.
fn drop_spare_pages(edit draft: Draft, zones: Zones, widest: F64) -> Bool {
  count = draft.joins.places.size
  var page = 1
  while page < draft.joins.places.size {
    places = [draft.joins.overlap, widest].flat_map(
      overlap => joins_instead_of(draft, zones, page, overlap)
    )
    changes = places.map(place => Change.drop_page(page, place))
    is_spare = not changes.is_empty() and draft.has_legend(page - 1) and draft.has_legend(page + 1)
    if is_spare and draft.make_best(changes) { continue }
    page += 1
  }

  draft.joins.places.size < count
}

// Returns places where a page's neighbors might join, from the middle of what they share outward.
// One that's too close to a landmark gives way to the nearest clear place on each side of it.
fn joins_instead_of(draft: Draft, zones: Zones, page: Int, overlap: F64) -> List<F64> {
  places = draft.joins.places
  share = shared_around(draft.line, places, page, overlap) else return []
  middle = (places[page - 1] + places[page]) / 2.0
  var joins = List<F64>()
  for eighths in -4..=4 {
    join = middle + (share - draft.line.options.overlap) * F64(eighths) / 8.0
    joins.push_unique(zones.clear_before(join))
    joins.push_unique(zones.clear_after(join))
  }

  joins.sorted_by(join => (join - middle).abs())
}

// Moves each join that's too close to a landmark clear if it can, and says if any moved.
fn clear_close_joins(edit draft: Draft, walker: Walker, zones: Zones) -> Bool {
  // A join may have to wait for either neighbor, so this goes along the line and back.
  indexes = List.filled_by(draft.joins.places.size, index => index)
  var has_moved = false
  for index in indexes + indexes.reversed() {
    if clear_join(edit draft, walker, zones, index) { has_moved = true }
  }

  has_moved
}

fn clear_join(edit draft: Draft, walker: Walker, zones: Zones, index: Int) -> Bool {
  join = draft.joins.places.get(index) else return false
  zone = zones.around(join) else return false

  // Splits are made beside landmarks, so the nearest clear place may have a join already.
  if draft.make(Change.drop_join(index)) { return true }
  sides = [zone.start, zone.end].sorted_by(side => (side - join).abs())
  if draft.make_best(sides.map(side => Change.move_joins(index, [side]))) { return true }
  changes = sides.filter_map(side => move_with_neighbors(edit draft, walker, zones, index, side))
  draft.make_best(changes)
}

// Moving a join lengthens the page behind it. This returns a change in which the joins on that side
// follow it for as long as they have to, each from one clear place to another.
fn move_with_neighbors(
  edit draft: Draft,
  walker: Walker,
  zones: Zones,
  index: Int,
  place: F64,
) -> Change? {
  is_onward = place < draft.joins.places[index]
  var moved: List<F64> = [place]
  loop {
    at = if is_onward { index + moved.size } else { index - moved.size }
    page = if is_onward { at } else { at + 1 }
    near = moved[moved.size - 1]
    if can_span(edit draft, page, near, draft.joins.places.get(at), is_onward) { break }

    // A join that's too close is moved for its own sake, and not to make way.
    far = try draft.joins.places.get(at)
    if not zones.is_clear(far) { return none }
    limit = walker.farthest_toward(near, far, draft.line.options.overlap)
    stops = List.filled_by(8, eighths => {
      stop = limit + (near - limit) * F64(eighths) / 8.0
      if is_onward { zones.clear_before(stop) } else { zones.clear_after(stop) }
    })

    moved.push(try stops.first_where(stop => can_span(edit draft, page, near, stop, is_onward)))
  }

  if is_onward { return Change.move_joins(index, moved) }
  Change.move_joins(index + 1 - moved.size, moved.reversed())
}

// Whether a page could run between two joins, at the overlap that was asked for.
fn can_span(edit draft: Draft, page: Int, near: F64, far: F64?, is_onward: Bool) -> Bool {
  (from, to) = if is_onward { (some(near), far) } else { (far, some(near)) }
  draft.rank_between(from, to, draft.line.options.overlap, draft.has_legend(page)) is not none
}

// Narrows the overlaps as far as helps the pages that are turned for them, and says if they did.
fn narrow_for_rotations(edit draft: Draft) -> Bool {
  if draft.joins.overlap == draft.line.options.overlap { return false }
  var turned = List<Turned>()
  for page in 0..=draft.joins.places.size {
    if draft.turned_for_overlap(page) is some(found) { turned.push(found) }
  }

  gains = draft.overlaps()
    .map(overlap => (turned.sum(page => gain_at(edit draft, page, overlap)), overlap))
  for (gain, overlap) in gains.sorted_by(((gain, _)) => -gain) {
    if gain <= 0 { break }
    if draft.narrow_to(overlap) { return true }
  }

  false
}

// Returns how many ranks nearer to what it wants a page would get, with a legend.
fn gain_at(edit draft: Draft, turned: Turned, overlap: F64) -> Int {
  outcome = draft.outcome_of(turned.page, overlap) else return 0
  if outcome.has_legend { turned.rank - max(outcome.rank, turned.wanted) } else { 0 }
}

// Drops each join that wasn't `planned`, if its two pages now have a corner as one.
fn undo_needless_splits(edit draft: Draft, planned: Joins) {
  var index = 0
  while draft.joins.places.get(index) is some(join) {
    is_planned = planned.places.get(planned.places.partition_point(place => place < join)) == join
    if is_planned or not draft.make(Change.drop_join(index)) {
      index += 1
    } else {
      // The join before it has a new page too.
      index = max(index - 1, 0)
    }
  }
}
