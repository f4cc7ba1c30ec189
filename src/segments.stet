// Finds the segments of a route that are near a place, without looking at the rest.
import ./geometry { Bounds, Point, TurnedBox }
import ./route { Route }

// Segments that follow each other are close together, so a tree over runs of them needs no sorting.
// Each level has the boxes of pairs from the level below, and level 0 has those of the segments.
pub type SegmentTree { levels: List<List<Bounds>> } where levels.size >= 1

pub fn SegmentTree.new(route: Route) -> SegmentTree {
  points = route.points
  boxes = List.filled_by(points.size - 1, at => Bounds.at(points[at]).including(points[at + 1]))
  SegmentTree.over(boxes)
}

// Any boxes can take the place of the segments, and are counted from 1 as those are.
pub fn SegmentTree.over(take leaves: List<Bounds>) -> SegmentTree {
  var levels = List<List<Bounds>>(), boxes = leaves
  while boxes.size > 1 {
    decreases boxes.size

    pairs = List.filled_by(boxes.size.ceil_div(2), at => {
      boxes[2 * at].union(boxes[min(2 * at + 1, boxes.size - 1)])
    })

    levels.push(replace(edit boxes, pairs))
  }

  levels.push(boxes)
  SegmentTree { levels }
}

// Yields each segment whose box meets `area`, in travel order, as the index of the point it ends
// at.
pub fn SegmentTree.near(self, area: TurnedBox) -> Search {
  Search { levels: @levels, area, pending: [(@levels.size - 1, 0)] }
}

// Returns the first segment that's within `slack` of being the nearest to a place, or none if there
// are no segments. `gap_to` gives the distance from that place to a segment.
pub fn SegmentTree.nearest(self, spot: Point, slack: F64, gap_to: fn(Int) -> F64) -> Int? {
  var least = F64.infinity(), found = List<(Int, F64)>()
  var pending: List<(Int, Int)> = [(@levels.size - 1, 0)]
  while pending.pop() is some((level, at)) {
    box = @levels[level].get(at) else continue
    if box.distance_to(spot) > least + slack { continue }
    if level == 0 {
      gap = gap_to(at + 1)
      least = min(least, gap)
      found.push((at + 1, gap))
      continue
    }

    // Searching the nearer half first usually rules out the other.
    below = @levels[level - 1]
    is_later_nearer = below.get(2 * at + 1) is some(later)
      and later.distance_to(spot) < below[2 * at].distance_to(spot)
    (first, second) = if is_later_nearer { (2 * at + 1, 2 * at) } else { (2 * at, 2 * at + 1) }
    pending.extend([(level - 1, second), (level - 1, first)])
  }

  found.filter(((_, gap)) => gap <= least + slack).map(((index, _)) => index).min()
}

pub type Search { levels: [List<Bounds>], area: TurnedBox, pending: List<(Int, Int)> }

pub Search is Iterator {
  fn next(edit self) -> Int? {
    while @pending.pop() is some((level, at)) {
      box = @levels[level].get(at) else continue
      if not @area.meets(box) { continue }
      if level == 0 { return at + 1 }
      @pending.extend([(level - 1, 2 * at + 1), (level - 1, 2 * at)])
    }

    none
  }
}
