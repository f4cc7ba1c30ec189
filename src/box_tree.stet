// Finds the boxes of a list that are near a place, without looking at the rest.
import ./geometry { Bounds, Point, TurnedBox }

// Level 0 is the list, and each other level has the boxes around pairs from the level below. That's
// quick to search if neighbors in the list are close together, as a route's segments are.
pub type BoxTree { levels: List<List<Bounds>> } where levels.size >= 1

pub fn BoxTree.new(take leaves: List<Bounds>) -> BoxTree {
  var levels = List<List<Bounds>>(), boxes = leaves
  while boxes.size > 1 {
    decreases boxes.size

    pairs = List.filled_by(boxes.size.ceil_div(2), at => {
      boxes[2 * at].union(boxes[min(2 * at + 1, boxes.size - 1)])
    })

    levels.push(replace(edit boxes, pairs))
  }

  levels.push(boxes)
  BoxTree { levels }
}

// Yields the index of each box that meets `area`, in order.
pub fn BoxTree.near(self, area: TurnedBox) -> Search {
  Search { levels: @levels, area, pending: [(@levels.size - 1, 0)] }
}

// Returns the index of the first box whose contents are within `slack` of being the nearest to a
// place, or none if there are no boxes. `gap_to` gives the distance to what a box holds.
pub fn BoxTree.nearest(self, spot: Point, slack: F64, gap_to: fn(Int) -> F64) -> Int? {
  var least = F64.infinity(), found = List<(Int, F64)>()
  var pending: List<(Int, Int)> = [(@levels.size - 1, 0)]
  while pending.pop() is some((level, at)) {
    box = @levels[level].get(at) else continue
    if box.distance_to(spot) > least + slack { continue }
    if level == 0 {
      gap = gap_to(at)
      least = min(least, gap)
      found.push((at, gap))
      continue
    }

    // Searching the nearer half first usually rules out the other.
    below = @levels[level - 1]
    is_later_nearer = below.get(2 * at + 1) is some(later)
      and later.distance_to(spot) < below[2 * at].distance_to(spot)
    (first, second) = if is_later_nearer { (2 * at + 1, 2 * at) } else { (2 * at, 2 * at + 1) }
    pending.extend([(level - 1, second), (level - 1, first)])
  }

  found.filter(((_, gap)) => gap <= least + slack).map(((index, _)) => index).min()
}

pub type Search { levels: [List<Bounds>], area: TurnedBox, pending: List<(Int, Int)> }

pub Search is Iterator {
  fn next(edit self) -> Int? {
    while @pending.pop() is some((level, at)) {
      box = @levels[level].get(at) else continue
      if not @area.meets(box) { continue }
      if level == 0 { return at }
      @pending.extend([(level - 1, 2 * at + 1), (level - 1, 2 * at)])
    }

    none
  }
}
