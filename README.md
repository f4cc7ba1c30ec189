# routepages
A Stet package that covers a long winding line, such as a trail or a pipeline, with few fixed-size pages at one scale. It turns pages to follow the line where it has to, marks where the next one continues, and finds a clear corner for the legend. It returns the geometry, and you do the drawing.

Add it with `stet add DIR local/routepages`, where DIR is this folder.

```stet
import local/routepages { Dimensions, Landmark, Options, Point }

fn main() {
  // In meters, on a flat plane with y up. Project latitudes and longitudes first.
  trail = [Point { x: 0.0, y: 0.0 }, Point { x: 9000.0, y: 1000.0 }, Point { x: 11000.0, y: 9000.0 }]
  options = Options {
    scale: 25.0,  // 25 m to the millimeter, which is 1:25,000.
    page: Dimensions { width: 277.0, height: 190.0 },
    margin: 15.0,
    overlap: 500.0,
    rotations: [0.0, 90.0],
    landmarks: [Landmark { at: Point { x: 5400.0, y: 600.0 }, clearance: 300.0 }],
    legend: Dimensions { width: 60.0, height: 35.0 },
  }

  for page in routepages.plan(trail, options) {
    Console.print("Page {page.number} is turned {page.frame.rotation} degrees")
    if page.legend is some(legend) { Console.print("  legend at the {legend.corner.name}") }
    if page.next is some(mark) {
      Console.print("  continues on {mark.page} at {mark.at.x.round()}, {mark.at.y.round()} mm")
    }
  }
}
```

demo/main.stet draws a whole trail guide as SVG. Build it with `stet build demo/main.stet -o tmp/demo`, and run `tmp/demo > tmp/guide.svg`.

## What you give it
*Ground* units are the path's own, and *paper* units are the page's. Only `scale` and `page` are required.

| Option | Meaning |
|-|-|
| `scale` | Ground units for each paper unit. |
| `page` | The size of the printed area, on paper. |
| `margin` | The least space between the line and the page's edge or the legend, on paper. |
| `overlap` | The least length of path that a page shares with the next, on the ground. |
| `rotations` | The turns allowed, in degrees counterclockwise, with the most wanted first. The default is `[0.0]`. `routepages.rotations_within(45.0)` allows each whole degree up to 45 either way. |
| `landmarks` | Points of interest, each with the ground distance that joins should keep from it. One that's beside the path isn't promised a place on a page. |
| `legend` | The legend's size, on paper. |
| `max_pages` | A limit on the pages. There's none by default, so set one for input that you don't trust. Limit its points, rotations and landmarks too, since they set the time that it takes. |

`plan` fails with a `Problem` if an input is invalid, if a page can't hold more than the overlap, or if it needs more than `max_pages`.

## What you get
| A `Page`'s field | Meaning |
|-|-|
| `number` | From 1, in travel order. |
| `frame` | Its `center`, `rotation`, `size` and `scale`. `to_paper`, `to_ground` and `corners` convert. Paper coordinates start at the bottom left, with y up. |
| `start`, `end` | The stretch that it shows with the full margin, as distances along the path. |
| `previous`, `next` | The continuation marks. Each has the other `page`, its `distance` along the path, its place `at` on paper, and the `heading` of travel. `too_close_to` lists any landmarks that it couldn't be moved clear of. |
| `legend` | Its `corner`, its bottom left `at` on paper, and its `size`. It's none if none of the steps below cleared a corner. |

These come in order, and none is given up for a later one:
1. **The fewest pages,** at the overlap that you asked for.
2. **The joins' clearance** from the landmarks, with every allowed rotation to draw on.
3. **The rotations.** The least wanted one that any page takes is as early in your list as it can be. Within that, page 1 takes the most wanted that it can, then page 2, and so on.
4. **The overlaps,** which are equal, and as wide as those rotations allow. No page turns just to widen them.

Legends come afterward. A page with no clear corner slides, or takes any allowed rotation. Then the overlaps narrow toward what you asked for, and as a last resort the page is split into as many parts as it takes. If that doesn't help, it stays whole and has no legend.

At each rotation, a page is tried centered, and slid half or all of the way along either axis or both. It's split only at eighths of the way between its joins, or beside a landmark that's in the way of one of those. A corner that needs another slide or split is missed.

A trail of a million points, with 181 rotations and 2,000 landmarks, takes about 3 seconds and 160 MB. It takes longer if many pages are short of a corner, or if the route passes the same landmarks many times.

## How sure it is
**Proved,** for every plan that's returned:
- The pages are numbered 1, 2, 3 and so on. Each has a mark that names the next, which has one at the same distance that names it back. No mark leads off either end.
- Every frame has exactly the scale and the size that you gave, and one of your rotations.
- A legend has the size that you gave, and keeps the margin from every landmark on its page. Keeping it off the path is only tested, and so is whether a page gets one.
- There are no more than `max_pages`.

It's also proved that an invalid request is refused, and that a valid one can only be refused as `beyond_precision`, `overlap_too_long` or `too_many_pages`. Whether it deserves one of those is only tested.

**Checked on every call,** by an audit that panics if it fails:
- The pages run in travel order from the path's start to its end, and each shares at least `overlap` with the next.
- Each page holds the ends and the bends of its stretch with the full margin, to within rounding. That's never more than a millionth of the page's shorter side, and usually far less.

**Proved about that audit:**
- No plan is returned without passing it.
- Passing it means that every place on the path that you gave, at any fraction of any segment, is on some page with its margin. That's about the floats that `to_paper` really returns. It allows a ten-thousandth of the page's shorter side for rounding, and needs a scale and page sides from 1e-12 to 1e12. Other sizes are audited in the same way, but only tested.
- Turning joins into stretches can't open a gap or round away any of their overlap, if the joins are finite.

It isn't proved that the search always gets past the audit, since the prover can't follow sines and cosines. So a bug there could panic, but couldn't return pages that miss part of the path.

**Only tested,** mostly on random paths against a plain model:
- A valid request gets a plan, and doesn't panic or run forever. That's tried at sizes from 1e-140 to 1e140, at the limit of precision, and with exact ties. An overlap is refused only where no page can hold it.
- Distances along the path, which `overlap` is measured in, and that `to_paper` puts a place where a map would. The audit and the proofs take both as given.
- That a mark is in the middle of what its pages share, where it's drawn, which way it points, and what it's `too_close_to`.
- With no legend, the pages are as few as possible, given that each shows one unbroken stretch.
- With no legend, better rotations would cost a page or some clearance, and the order of your list costs neither. Landmarks and a legend that aren't in the way turn no page.
- The overlaps are equal. With no legend in the way, they're as wide as the pages' rotations and the joins' clearance allow. With no landmark in the way either, the pages share the slack that's left.
- If the joins can all be clear of the landmarks on the fewest pages, they are. Otherwise a join stays near a landmark only if leaving it would cost a page or some other clearance.
- A legend is in its corner, and keeps the margin from all of the path that crosses its page or runs along its edge.
- A page is split, or has no legend, only if none of the turns and slides that are tried clears a corner. No more pages lack one than would if they were split at the overlap that you asked for.

The claims are at the top of `plan`. The proof of coverage is in src/coverage.stet, which rests on src/convexity.stet and src/rounding.stet. None of those three is compiled into your program.
