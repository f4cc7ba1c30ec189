// Tries the rules for a line that has a page split for its legend, against the plain model.
import routepages { Options, Page, Point, plan }

import ./corners
import ./model
import ./samples { Request, cramped_sample }

// The main route or a side trail, with its own pages and the request that it's part of.
data Line { points: List<Point>, pages: List<Page>, path: List<Point>, options: Options }

// Few lines have anything that these rules remove, so each seed stands for a batch of requests.
fn split_lines(seed: u64) -> List<Line> {
  var lines = List<Line>()
  for offset in 0..32 {
    Request { path, options } = cramped_sample(seed *% 32 +% u64(offset))
    points = options.side_trails.first()?.points else path
    pages = plan(path, options)
      .filter(page => (page.side_trail is none) == options.side_trails.is_empty())
    fewest = plan(points, Options { ..options, legend: none, side_trails: [] }).size
    if pages.size > fewest { lines.push(Line { points, pages, path, options }) }
  }

  lines
}

fn Line.joins(self) -> List<F64> { @pages.filter_map(page => page.next?.distance) }

fn Line.legends(self) -> List<Bool> { @pages.map(page => page.legend is not none) }

fn Line.least_stretch(self, joins: [F64], page: Int) -> (F64, F64) {
  model.least_stretch(joins.get(page - 1), joins.get(page), model.length_of(@points), @options)
}

// Whether the line could have these joins at the overlap that was asked for, with a corner on each
// page that `legends` says needs one.
fn Line.could_have(self, joins: [F64], legends: [Bool]) -> Bool {
  for page, needs_corner in legends {
    (start, end) = @least_stretch(joins, page)
    if end - start < @options.overlap + 1e-3 { return false }
    if not model.fits(@points, @options, start, end, slack: -1e-6) { return false }
    piece = model.piece_of(@points, start, end)
    if needs_corner and not corners.has_corner_beside(piece, @path, @options) { return false }
  }

  true
}

fn Line.is_crowded(self, join: F64) -> Bool {
  model.is_crowded(@options, model.place_at(@points, join))
}

// Whether a page's neighbors have legends, and could join at a clear place in what they share.
fn Line.could_drop(self, page: Int) -> Bool {
  (before, after) = (@pages[page - 1], @pages[page + 1])
  (first, last) = (after.start + @options.overlap / 2.0, before.end - @options.overlap / 2.0)
  if before.legend is none or after.legend is none or first > last { return false }
  var joins = @joins(), legends = @legends()
  joins.remove(page)
  legends.remove(page)
  for eighths in 0..=8 {
    joins[page - 1] = first + (last - first) * F64(eighths) / 8.0
    if not @is_crowded(joins[page - 1]) and @could_have(joins, legends) { return true }
  }

  false
}

test "a page whose neighbors share the overlap stays only for a legend or a landmark" (seed: u64) {
  for line in split_lines(seed) {
    for page in 1..line.pages.size - 1 { expect not line.could_drop(page) }
  }
}

// Returns the nearest clear place in the direction of `step`, or one that's off the line.
fn Line.nearest_clear(self, join: F64, step: F64) -> F64 {
  var clear = join
  for fraction in [1.0, 1e-2, 1e-4, 1e-6] {
    if clear != join { clear -= step * fraction * 100.0 }
    while 0.0 < clear < model.length_of(@points) and @is_crowded(clear) { clear += step * fraction }
  }

  clear
}

test "a join stays too close only if the nearest clear places cost a page or a legend" (seed: u64) {
  for line in split_lines(seed) {
    for index, mark in line.pages.filter_map(page => page.next) {
      here = model.place_at(line.points, mark.distance)
      for at, landmark in line.options.landmarks {
        gap = (here - landmark.at).length() - landmark.clearance
        expect if mark.too_close_to.has(at) { gap < 1e-6 } else { gap > -1e-6 }
      }

      if mark.too_close_to.is_empty() { continue }
      var joins = line.joins()
      for step in [-1.0, 1.0] {
        joins[index] = line.nearest_clear(mark.distance, step)
        expect not line.could_have(joins, line.legends())
      }
    }
  }
}

// Whether a rotation doesn't hold a page, but would with a corner at the overlap that was asked
// for.
fn Line.is_kept_from(self, index: Int, rotation: F64) -> Bool {
  turned = Options { ..@options, rotations: [rotation] }
  (start, end) = @least_stretch(@joins(), index)
  not model.fits(@points, turned, @pages[index].start, @pages[index].end, slack: 1e-6)
    and corners.has_corner_beside(model.piece_of(@points, start, end), @path, turned)
}

test "a page turns for extra overlap only if giving it up would cost a legend" (seed: u64) {
  for line in split_lines(seed) {
    if not line.could_have(line.joins(), line.legends()) { continue }
    for index, page in line.pages {
      for rotation in line.options.rotations {
        if rotation == page.frame.rotation { break }
        expect not line.is_kept_from(index, rotation)
      }
    }
  }
}

test "a join that was added or moved parts two pages that have no corner as one" (seed: u64) {
  for line in split_lines(seed) {
    bare = plan(line.points, Options { ..line.options, legend: none, side_trails: [] })
    for index, join in line.joins() {
      if bare.any(page => page.next?.distance == join) { continue }
      both = model.piece_of(line.points, line.pages[index].start, line.pages[index + 1].end)
      expect not corners.has_corner_beside(both, line.path, line.options)
      expect line.pages[index].next?.too_close_to == []
    }
  }
}

test "a split line's pages move on, with equal overlaps of what was asked or more" (seed: u64) {
  for Line { pages, options, .. } in split_lines(seed) {
    for index in 1..pages.size {
      (earlier, later) = (pages[index - 1], pages[index])
      expect earlier.start < later.start and earlier.end < later.end
      expect earlier.end - later.start >= options.overlap
      expect (earlier.end - later.start).is_near(pages[0].end - pages[1].start, 1e-6)
    }
  }
}
