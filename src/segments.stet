// Finds the segments of a route that are near a place, without looking at the rest.
import ./geometry { Bounds, TurnedBox }
import ./route { Route }

// Segments that follow each other are close together, so a tree over runs of them needs no sorting.
// Each level has the boxes of pairs from the level below, and level 0 has those of the segments.
pub type SegmentTree { levels: List<List<Bounds>> } where levels.size >= 1

pub fn SegmentTree.new(route: Route) -> SegmentTree {
  points = route.points
  var levels = List<List<Bounds>>()
  var boxes = List.filled_by(points.size - 1, at => Bounds.at(points[at]).including(points[at + 1]))
  while boxes.size > 1 {
    decreases boxes.size

    pairs = List.filled_by(boxes.size.ceil_div(2), at => {
      boxes[2 * at].union(boxes[min(2 * at + 1, boxes.size - 1)])
    })

    levels.push(replace(edit boxes, pairs))
  }

  levels.push(boxes)
  SegmentTree { levels }
}

// Yields each segment whose box meets `area`, in travel order, as the index of the point it ends
// at.
pub fn SegmentTree.near(self, area: TurnedBox) -> Search {
  Search { levels: @levels, area, pending: [(@levels.size - 1, 0)] }
}

pub type Search { levels: [List<Bounds>], area: TurnedBox, pending: List<(Int, Int)> }

pub Search is Iterator {
  fn next(edit self) -> Int? {
    while @pending.pop() is some((level, at)) {
      box = @levels[level].get(at) else continue
      if not @area.meets(box) { continue }
      if level == 0 { return at + 1 }
      @pending.extend([(level - 1, 2 * at + 1), (level - 1, 2 * at)])
    }

    none
  }
}
