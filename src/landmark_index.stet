// Finds the landmarks that are near a place, without looking at the rest.
import ./geometry { Bounds, Point }
import ./options { Landmark }

// A landmark, with its index in the request.
pub data Entry { index: Int, landmark: Landmark }

// The entries from some start up to `end`, with a box around their clearances.
data Run { end: Int, box: Bounds }

// A run has this many of the next shorter ones.
const branching = 8

// Neighbors on the ground are mostly together in `entries`. For each entry, `runs` has those that
// start there, so that a search can skip one whose box is of no use.
pub type LandmarkIndex { pub readonly entries: List<Entry>, runs: List<List<Run>> }
  claim are_boxed(@entries, @runs)

// Landmarks that are within `cell` of each other may be left in any order.
pub fn LandmarkIndex.new(landmarks: [Landmark], cell: F64) -> LandmarkIndex {
  claim result.has_all(landmarks)

  keys = landmarks.map(landmark => z_order(landmark.at / cell))
  entries = List
    .filled_by(landmarks.size, index => Entry { index, landmark: landmarks[index] })
    .sorted_by(entry => keys[entry.index])
  runs = List.filled_by(entries.size, start => runs_from(entries, start))
  LandmarkIndex { entries, runs }
}

// Interleaves the bits of a cell's column and row. No line gets as far out as they're clamped.
fn z_order(cell: Point) -> Int {
  limit = 1 << 29
  column = cell.x.to_int_clamped(-limit, limit - 1) + limit
  row = cell.y.to_int_clamped(-limit, limit - 1) + limit
  var key = 0
  for bit in reverse 0..30 {
    key = key * 4 + ((column >> bit) & 1) * 2 + ((row >> bit) & 1)
  }

  key
}

// A run starts at each multiple of its size. The shortest comes first.
fn runs_from(entries: [Entry], start: Int) -> List<Run> {
  require 0 <= start < entries.size

  claim every run in result { is_boxed(entries, start, run) }

  var runs = List<Run>(), size = branching
  while size < entries.size and start % size == 0 {
    runs.push(run_of(entries, start, min(start + size, entries.size)))
    size *= branching
  }

  runs
}

fn run_of(entries: [Entry], start: Int, end: Int) -> Run {
  require 0 <= start < end <= entries.size

  claim is_boxed(entries, start, result)

  var box = Bounds.at(entries[start].landmark.at)
  for at in start..end {
    invariant every done in start..at { box.encloses(entries[done].landmark.at) }

    landmark = entries[at].landmark
    box = box.including(landmark.at).union(Bounds.at(landmark.at).padded(landmark.clearance))
  }

  Run { end, box }
}

// Returns each landmark whose clearance meets `area`, among a few others, in the request's order.
pub fn LandmarkIndex.near(self, area: Bounds) -> List<Entry> {
  @without(box => not box.meets(area)).sorted_by(entry => entry.index)
}

// Returns the landmarks, less most of those that are in a box which is `ruled_out`.
pub fn LandmarkIndex.without(self, ruled_out: pure fn(Bounds) -> Bool) -> List<Entry> {
  claim every entry in @entries {
    (any kept in result { identical(kept, entry) })
      or any box: Bounds { box.encloses(entry.landmark.at) and ruled_out(box) }
  }

  var found = List<Entry>(), at = 0
  while at < @entries.size {
    if @runs[at].last_where(run => ruled_out(run.box)) is some(skipped) {
      at = skipped.end
    } else {
      found.push(@entries[at])
      at += 1
    }
  }

  found
}

pub spec fn LandmarkIndex.has_all(self, landmarks: [Landmark]) -> Bool {
  every landmark in landmarks {
    any entry in @entries { identical(entry.landmark, landmark) }
  }
}

spec fn are_boxed(entries: [Entry], runs: [List<Run>]) -> Bool {
  runs.size == entries.size and every start in 0..runs.size {
    every run in runs[start] { is_boxed(entries, start, run) }
  }
}

spec fn is_boxed(entries: [Entry], start: Int, run: Run) -> Bool {
  0 <= start < run.end <= entries.size
    and every at in start..run.end { run.box.encloses(entries[at].landmark.at) }
}
