// Searches for a line's joins, and the rotations that go with them. Every step here rests on one
// fact: a page that starts later never has to end sooner.
import ./geometry { Point, direction_of }
import ./joins { Joins, walked_stretch }
import ./line { Line }
import ./options { Problem }
import ./placement { first_rotation }
import ./reach { Gauge }
import ./route { Route, Stretch }
import ./turns { Turns }
import ./zones { Zones }

// This finds the overlap to a billionth of the first page's stretch.
const halvings = 30

// A join that can't have a landmark's whole clearance gets the largest of these parts that it can.
const clearance_steps = [1.0 / 64.0, 1.0 / 32.0, 1.0 / 16.0, 0.125, 0.25, 0.5, 0.75, 1.0]

// For each join, the zones that it keeps out of.
type Detours = List<Zones>

fn no_detours(joins: Joins) -> Detours { List.filled(joins.places.size, Zones.empty()) }

// Joins, with the turns that their pages keep to.
pub data Layout { joins: Joins, turns: Turns }

// Walks a route a page at a time, in either direction. `all_turns` has every allowed rotation.
pub type Walker { route: Route, backward: Route, gauge: Gauge, all_turns: Turns }

pub fn Walker.new(line: Line) -> Walker {
  gauge = Gauge.new(line.room, line.rounding.grain())
  all_turns = Turns.among(line.options.rotations)
  Walker { route: line.route, backward: line.route.reversed(), gauge, all_turns }
}

// Extends each page as far as it can go, which takes the fewest pages. `pages_before` are those of
// other lines, which count toward the limit.
pub fn Walker.extend(self, overlap: F64, max_pages: Int?, pages_before: Size) -> Joins
    fails Problem {
  var places = List<F64>(), join = overlap / 2.0
  loop {
    if max_pages is some(limit) and pages_before + places.size >= limit {
      fail :too_many_pages(limit)
    }

    axes = @all_turns.axes_of(places.size)
    next = @latest_after(axes, join, overlap) else return Joins { places, overlap }

    // A page that holds just the overlap may still creep forward by rounding, almost without end.
    if next - join <= overlap * 1e-6 { fail :overlap_too_long(join - overlap / 2.0) }
    places.push(next)
    join = next
  }
}

// Gives the pages the most wanted rotations that need no more of them.
pub fn Walker.turn_pages(self, line: Line, fewest: Joins) -> Layout {
  @choose_turns(line, fewest, no_detours(fewest))
}

// Shares out the room that the pages have left, so that every join gets the same overlap.
pub fn Walker.even_out(self, layout: Layout) -> Layout {
  Layout { joins, turns } = layout
  detours = no_detours(joins)
  latest = @widen(joins, turns, detours)

  // Some slack can remain, where a slightly wider overlap would push a whole loop of the path off
  // its page. Each page takes its part of that.
  earliest = @earliest(latest, turns, detours)
  targets = List.filled_by(earliest.size, index => {
    share = F64(index + 1) / F64(earliest.size + 1)
    latest.places[index] - (latest.places[index] - earliest[index]) * share
  })

  Layout { joins: @settle(latest, turns, detours, targets), turns }
}

// Moves the `even` joins away from the landmarks. The overlap narrows as far as that takes, but not
// below that of `fewest`, and the pages may take any rotation that it needs.
pub fn Walker.avoid_landmarks(self, line: Line, fewest: Joins, even: Layout) -> Joins {
  whole = Zones.new(line)
  if even.joins.places.all(place => whole.is_clear(place)) { return even.joins }

  // Every join gets a little clearance before any gets more, since one that's right on top of a
  // landmark does the most harm.
  var latest = copy fewest, detours = no_detours(fewest)
  landmarks = line.landmarks_along()
  for fraction in clearance_steps {
    wanted = landmarks.map(landmark => Zones.of(line, landmark, fraction))
    @add_detours(edit latest, edit detours, wanted)
  }

  // Pages that are turned another way have other slack to share.
  clear = @choose_turns(line, latest, detours)
  targets = if clear.turns == even.turns {
    even.joins.places
  } else {
    @even_out(clear).joins.places
  }

  @settle(@widen(clear.joins, clear.turns, detours), clear.turns, detours, targets)
}

// `wanted` has the zones of each landmark. This keeps each join out of each landmark's in turn,
// unless the route would then need another page or lose clearance that it has. `latest` stays the
// latest joins that keep to `detours`.
fn Walker.add_detours(self, edit latest: Joins, edit detours: Detours, wanted: [Zones]) {
  earliest = @earliest(latest, @all_turns, detours)
  nearby = landmarks_by_join(wanted, earliest, latest.places)
  var join = latest.overlap / 2.0
  for index, low in earliest {
    high = latest.places[index]
    axes = @all_turns.axes_of(index)
    limit = (@latest_after(axes, join, latest.overlap) else high).clamp(low, high)
    edit avoided = detours[index]
    for landmark in nearby[index] {
      if avoided.clear_of_both_before(wanted[landmark], limit) < low { continue }
      for zone in wanted[landmark].touching(Stretch { start: low, end: limit }) {
        avoided.add(zone)
      }
    }

    join = avoided.clear_before(limit)
    latest.places[index] = join
  }
}

// For each join, lists the landmarks that have a zone between its earliest and its latest place.
fn landmarks_by_join(wanted: [Zones], earliest: [F64], latest: [F64]) -> List<List<Int>> {
  var nearby = List.filled(latest.size, List<Int>())
  for landmark, zones in wanted {
    for zone in zones.stretches {
      first = latest.partition_point(place => place < zone.start)
      for index in first..earliest.partition_point(place => place <= zone.end) {
        if nearby[index].last() != landmark { nearby[index].push(landmark) }
      }
    }
  }

  nearby
}

// Gives each page in turn the most wanted rotation that lets the rest finish the route, with none
// less wanted than some page has to have. `latest` has the latest joins at any rotation, and the
// result has the latest at those that were chosen.
//
// `place` finds the same rotations again. If a finished page fit at a more wanted one, it would
// have been given that one here.
fn Walker.choose_turns(self, line: Line, latest: Joins, detours: Detours) -> Layout {
  Layout { joins, turns } = @drop_least_wanted(line.options.rotations, latest, detours)
  if turns is :any_of([_]) { return Layout { joins, turns } }

  overlap = joins.overlap
  var places = List<F64>(), rotations = List<F64>(), join = overlap / 2.0
  for index, low in @earliest(joins, turns, detours) {
    // The page has to get as far as `low`. That was measured from the other end of the route, so
    // rounding could put it before the last join, or beyond the page's reach.
    needed = walked_stretch(join, max(low, join), overlap, @route.length())
    rotation = first_rotation(line, needed)
    high = joins.places[index]
    limit = (@latest_after([direction_of(rotation)], join, overlap) else high).clamp(low, high)
    join = detours[index].clear_before(limit)
    places.push(join)
    rotations.push(rotation)
  }

  rotations.push(first_rotation(line, walked_stretch(join, none, overlap, @route.length())))
  Layout { joins: Joins { places, overlap }, turns: :one_each(rotations.map(direction_of)) }
}

// Cuts as many rotations off the end of the list as the pages can do without, and returns the
// latest joins at those that are left.
fn Walker.drop_least_wanted(self, rotations: [F64], latest: Joins, detours: Detours) -> Layout {
  var best = Layout { joins: latest, turns: @all_turns }, too_few = 0, enough = rotations.size
  while enough - too_few > 1 {
    count = (too_few + enough) / 2
    turns = Turns.among(rotations[..count])
    if @latest(latest.overlap, turns, detours) is some(joins) {
      best = Layout { joins, turns }
      enough = count
    } else {
      too_few = count
    }
  }

  best
}

// Finds the widest overlap that needs no more pages, and returns the latest joins that have it.
fn Walker.widen(self, latest: Joins, turns: Turns, detours: Detours) -> Joins {
  if latest.places.is_empty() { return latest }
  var best = latest, too_wide = @gauge.reach(turns.axes_of(0), @route, 0.0)
  for _ in 0..halvings {
    overlap = (best.overlap + too_wide) / 2.0
    if @latest(overlap, turns, detours) is some(wider) { best = wider } else { too_wide = overlap }
  }

  best
}

// Puts each join as late as it can be, or returns none if the route needs more of them.
fn Walker.latest(self, overlap: F64, turns: Turns, detours: Detours) -> Joins? {
  var places = List<F64>(), join = overlap / 2.0
  for index, avoided in detours {
    next = avoided.clear_before(try @latest_after(turns.axes_of(index), join, overlap))
    if next <= join { return none }
    places.push(next)
    join = next
  }

  reaches_end = @latest_after(turns.axes_of(places.size), join, overlap) is none
  if reaches_end { Joins { places, overlap } } else { none }
}

fn Walker.earliest(self, latest: Joins, turns: Turns, detours: Detours) -> List<F64> {
  @settle(latest, turns, detours, List.filled(latest.places.size, 0.0)).places
}

// Puts each join as near its target as the pages allow, working back from the end of the route.
fn Walker.settle(self, latest: Joins, turns: Turns, detours: Detours, targets: [F64]) -> Joins {
  var places = copy latest.places, join = @route.length() - latest.overlap / 2.0
  for index, target in reverse targets {
    // The latest place is known to work, so it wins if rounding makes the two limits cross.
    high = min(latest.places[index], join)
    low = min(@earliest_before(turns.axes_of(index + 1), join, latest.overlap), high)
    join = detours[index].nearest_clear(target, low, high)
    places[index] = join
  }

  Joins { places, overlap: latest.overlap }
}

// Returns the nearest place to `target` for the other join of a page that has this one.
pub fn Walker.farthest_toward(self, join: F64, target: F64, overlap: F64) -> F64 {
  axes = @all_turns.axes_of(0)
  if target < join { return max(@earliest_before(axes, join, overlap), target) }
  min(@latest_after(axes, join, overlap) else target, target)
}

// Returns the latest place for the join after this one, or none if one page reaches the end. The
// first page acts as if it followed a join at half the overlap.
fn Walker.latest_after(self, axes: [Point], join: F64, overlap: F64) -> F64? {
  end = @gauge.reach(axes, @route, join - overlap / 2.0)
  if end == @route.length() { none } else { end - overlap / 2.0 }
}

fn Walker.earliest_before(self, axes: [Point], join: F64, overlap: F64) -> F64 {
  length = @route.length()
  length - @gauge.reach(axes, @backward, length - (join + overlap / 2.0)) + overlap / 2.0
}
