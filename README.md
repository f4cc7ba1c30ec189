# routepages
This Stet package covers a long winding path, such as a trail or a pipeline, with few fixed-size pages at one scale. It turns pages to follow the path where it has to, marks where the next one continues, and finds a clear corner for the legend. Side trails go in the same guide. The package returns the geometry, and you do the drawing.

## The words that it uses
- The *main route* is the path that you give. A *side trail* is a spur or an alternative, which meets the main route at a *junction*. If there's a gap between them, a straight *bridge* is added.
- A *line* is something that gets its own run of pages. It's the main route, or a side trail that no main page *carries*, which means shows all of.
- A page's *stretch* is the part of its line that it shows with the full margin. It runs between two distances along that line.
- Two pages in a row share some of their line, which is their *overlap*. The middle of that is their *join*, where the reader changes pages.
- A *landmark* is a point of interest, and its *clearance* is how far joins should stay from it.
- *Ground* units are the path's own, such as meters. *Paper* units are the page's, such as millimeters.

## Planning a guide
In your own project, run `stet add DIR local/routepages`, where DIR is this folder. Then put this in src/main.stet, and run it with `stet run src/main.stet`.

```stet
import local/routepages { Dimensions, Landmark, Options, Point, SideTrail }

fn main() {
  // These are in meters, on a flat plane with y up. Project latitudes and longitudes first.
  trail = [
    Point { x: 0.0, y: 0.0 },
    Point { x: 9000.0, y: 1000.0 },
    Point { x: 11000.0, y: 9000.0 },
  ]
  options = Options {
    scale: 25.0,  // That's 25 m to the millimeter, or 1:25,000.
    page: Dimensions { width: 277.0, height: 190.0 },
    margin: 15.0,
    overlap: 500.0,
    rotations: [0.0, 90.0],
    landmarks: [Landmark { at: Point { x: 5400.0, y: 600.0 }, clearance: 300.0 }],
    legend: Dimensions { width: 60.0, height: 35.0 },
    side_trails: [SideTrail { points: [Point { x: 1000.0, y: 2500.0 }] }],  // This is a hut.
  }

  for page in routepages.plan(trail, options) {
    Console.print("Page {page.number} shows {page.start.round()} to {page.end.round()} m")
    Console.print("  It's turned {page.frame.rotation} degrees")
    if page.legend is some(legend) { Console.print("  Its legend is at the {legend.corner.name}") }
    for mark in page.junctions {
      Console.print("  Side trail {mark.side_trail} {mark.kind.name}: see page {mark.page}")
    }

    if page.next is some(mark) {
      Console.print("  It continues on {mark.page} at {mark.at.x.round()}, {mark.at.y.round()} mm")
    }
  }
}
```

It prints this:

```text
Page 1 shows 0 to 5983 m
  It's turned 0 degrees
  Its legend is at the bottom_right
  Side trail 0 leaves: see page 1
  It continues on 2 at 224, 68 mm
Page 2 shows 4284 to 12635 m
  It's turned 0 degrees
  Its legend is at the top_left
  It continues on 3 at 242, 142 mm
Page 3 shows 10937 to 17302 m
  It's turned 90 degrees
  Its legend is at the bottom_right
```

To draw a page, pass each point of your map through `page.frame.to_paper`. demo/main.stet does that for a whole trail guide, with a spur and an alternative, and prints it as SVG. From this folder, build it with `stet build demo/main.stet -o tmp/demo`, and run `tmp/demo > tmp/guide.svg`.

### What you give it
`plan` takes the path's points and the options. Only `scale` and `page` are required.

| Option | Meaning |
|-|-|
| `scale` | This is the number of ground units for each paper unit. |
| `page` | This is the size of the printed area, on paper. |
| `margin` | The line keeps at least this far from the page's edge and the legend, on paper. |
| `overlap` | Each page shares at least this length of its line with the next, on the ground. |
| `rotations` | A page may take any of these turns, in degrees counterclockwise. List the most wanted first. The default is `[0.0]`. |
| `landmarks` | Each has its place `at`, and its `clearance` on the ground. |
| `legend` | This is the legend's size, on paper. By default there's no legend. |
| `side_trails` | Each has its `points`, and says whether it `rejoins` the main route, which by default it doesn't. One point is enough for a hut. |
| `read_forward` | This turns each page that [reads backward](#reading-forward) half a turn, if `rotations` has the one that it needs. It's off by default. |
| `max_pages` | The guide may have at most this many pages, including those of side trails. By default there's no limit. |

`routepages.rotations_within(45.0)` lists each whole degree up to 45 either way, with the most upright first, and `rotations_within(45.0, step: 5.0)` lists every fifth. It needs a limit from 0 to 180 and a step above 0, and panics otherwise.

`plan` fails with a `Problem` if an input is invalid, if a page can't hold more than the overlap, if the guide needs more than `max_pages`, or if the numbers are [beyond its precision](#limits). A side trail's problems have its index. They're `bad_side_trail` if it has no points or one that isn't finite, `side_trail_without_length` if it has no length once it's bridged, and `side_trail_overlap_too_long`.

### What you get
`plan` returns a list of pages.

| A `Page`'s field | Meaning |
|-|-|
| `number` | Pages count from 1, in travel order. The main route's come first, and then each side trail's own. |
| `side_trail` | This is the index of the side trail that the page belongs to, or none for a main page. |
| `frame` | This has the page's `center`, `rotation`, `size` and `scale`. Its methods `to_paper` and `to_ground` convert a place, and `corners` gives the page's corners on the ground. Paper coordinates start at the bottom left, with y up. |
| `start`, `end` | These are the ends of the page's stretch. A side trail's are measured from the junction where it leaves. |
| `previous`, `next` | These are the continuation marks at the page's joins, and only link pages of the same line. Each has the other `page`, its `distance` along the line, its place `at` on paper, and the `heading` of travel. `too_close_to` lists the indexes of any landmarks that the join couldn't be moved clear of. |
| `legend` | This has the legend's `corner`, its bottom left `at` on paper, and its `size`. It's none if you asked for no legend, or if no corner could be cleared. |
| `carries` | This lists the indexes of the side trails that a main page carries, in order of leaving. |
| `junctions` | These are the junction marks. Each has its `side_trail`'s index, its `kind` (`:leaves` or `:rejoins`), the `page` to turn to, its `distance` along the main route, its place `at` on paper, and the side trail's `heading` there. They're in order of distance, then index, then leaving before rejoining. |

## What is proved, and what is only tested
Some promises are proved for every input, some are checked by an audit on every call, and the rest are tested. The proofs and the audit take the measuring on trust: distances along the path, the direction that a rotation gives, and that `to_paper` puts a place where a map would. Those are only tested.

**These are proved** for every plan that's returned:
- The pages are numbered 1, 2, 3 and so on, and there are no more than `max_pages`.
- Two pages in a row on the same line have continuation marks that name each other, at the same distance along it. There are no other continuation marks. That the main pages come first, and each trail's are together, is only tested.
- Every frame has exactly the scale and the size that you gave, and one of your rotations.
- A legend has the size that you gave, and keeps the margin from every landmark on its page. Keeping it off the path is only tested, and so is whether a page gets one.

**An invalid request is always refused,** which is proved too. A valid one can only be refused as `beyond_precision`, `overlap_too_long`, `too_many_pages`, `side_trail_without_length` or `side_trail_overlap_too_long`. That the reason given is true is only tested.

**The step that turns pages to read forward is proved** to add and remove none. Each page keeps its rotation, or turns half a turn about its center, to within rounding. It keeps its number, stretch, size and scale, what it carries, and the pages and distances in its continuation marks. It has a legend if it had one. That the backward pages do turn is only tested, as is that the option changes nothing else. The other proofs and the audit cover turned pages too.

**These are checked on every call,** by an audit that panics if it fails:
- The main pages run in travel order from the path's start to its end, and each shares at least `overlap` with the next. So do the pages of each side trail that isn't carried.
- Each page holds the ends and the bends of its stretch, and of the side trails that it carries, with the full margin, to within rounding. That's never more than a millionth of the page's shorter side, and usually far less.
- Each junction mark names a page that shows the junction with its margin, to within a ten-thousandth of the page's shorter side. That it's the right page to turn to is only tested.

**A plan that passes the audit is proved to miss nothing** between the bends either:
- Every place on your path is on some main page, with its margin.
- Every place on a side trail, from the first point that you gave to the last, is on its own pages or the page that carries it, with its margin. So is any bridge that was added, but that the bridges reach the main route is only tested.

That proof allows a ten-thousandth of the page's shorter side for rounding, and needs a scale and page sides from 1e-12 to 1e12. Other sizes get the same audit, without the proof.

It isn't proved that the search always gets past the audit, since the prover can't follow sines and cosines. So a bug there could panic, but couldn't return pages that miss part of the path or of a side trail that you gave.

**These are only tested,** mostly on random paths against a plain model:
- A valid request gets a plan, and doesn't panic or run forever. That's tried at sizes from 1e-140 to 1e140, at the limit of precision, and with exact ties. An overlap is refused only where no page can hold it.
- A mark is in the middle of what its pages share. Its place on paper, its heading and its `too_close_to` are right.
- With no legend, the pages are as few as possible, given that each shows one unbroken stretch.
- With no legend, better rotations would cost a page or some clearance, and the order of your list costs neither. Landmarks and a legend that aren't in the way turn no page.
- The overlaps are equal. With no legend in the way, they're as wide as the pages' rotations and the joins' clearance allow. With no landmark in the way either, the pages share the slack that's left.
- If the joins can all be clear of the landmarks on the fewest pages, they are. Otherwise a join stays near a landmark only if leaving it would cost a page or some other clearance.
- A legend is in its corner, and keeps the margin from all of the path and the side trails that cross its page or run along its edge.
- A page is split, or has no legend, only if none of the turns and slides that are tried clears a corner. No more pages lack one than would if they were split at the overlap that you asked for.
- After a split, no page, close join or turn is left that the rules under [After a split](#after-a-split) would remove, and none of that costs a legend. That joins make way for one another is only tried on examples.
- A side trail's junctions and bridges are in the right places, and the right page carries it. That page is centered, and keeps its legend.
- The right pages have junction marks, in the right order and with the right places and headings. Each mark names the right one of the pages that show its junction.
- With no legend, the main route has the same stretches and rotations as it would alone, and a side trail's own pages are those that it would get alone.
- The right pages turn to read forward, and their marks and legends go to the right places. The option changes no other page and no refusal. What this list says of the order of the rotations is about a guide without it.

## Limits
**Time**
- Crowded corners can take minutes, even on a small input. A survey of 200 points, back and forth in 100 legs that are 50 km long and 500 m apart, takes over a minute with a legend of 60 by 35 and `rotations_within(180.0)`. With no legend it takes a fraction of a second. Likewise, 500 side trails of 8 km that all leave from one place fill each other's corners, and take over two minutes.
- A route that passes the same landmarks many times can be slow too.
- Sheer size costs less. A trail of a million points, with 181 rotations and 2,000 landmarks, takes 3 to 7 seconds, depending on the machine, and 160 MB. With 500 side trails along it, of half a million points in all, it takes about a quarter longer and 240 MB. Reading forward adds no time that can be measured, but listing twice as many rotations for it adds about half.
- A pipeline of 2,000 km at 1:1,000, with 166,667 landmarks and 8,811 pages, takes under a second. That time grows about in step with the length.
- Two points can ask for millions of pages, so set `max_pages` for input that you don't trust. Limit its points, rotations, landmarks and side trails too, since they set the time that it takes.

**Pages and legends**
- A page shows one unbroken stretch, so a route that comes back the same way gets those pages again.
- A legend along a whole edge can double the pages. With the example's scale, page, margin and overlap, the route from (0, 0) to (100000, 50000) takes 18 upright pages, or 36 with a legend of 277 by 40.
- A page can be left with no legend. A corner is missed if it needs a slide or a split other than [those that are tried](#legends), and a page's own joins aren't moved to clear one.
- A landmark beside the path can be on no page, and there's no warning. A page that slides for its legend can cause that.

**Side trails**
- A side trail is bridged to the main route from its first point, however far that is, and never to another side trail. So list a spur from the end where it leaves, and expect a hut beside another side trail to get a long straight bridge that isn't on the ground.
- On a loop, an alternative that ends exactly at the finish rejoins at the start. End it a little short of the finish to avoid that.
- A side trail can get its own page because of overlap that you didn't ask for, which uses up a main page's room. It can also get one because of a junction at the very end of a stretch, which rounding may leave just outside.

**Marks and reading forward**
- A gap at a junction, or a step back in a GPS track, can turn an arrow around if it's long compared with [what the arrow looks at](#arrows).
- A page stays backward if `rotations` doesn't have the opposite of its own. With a step that doesn't divide 180, even `rotations_within(180.0)` can leave a page backward. A step of 8 can, for instance, but a step of 4 can't.

**Precision**
- `beyond_precision` refuses a path or a bridged side trail whose length or coordinates are over about 30 million times the page's shorter side inside its margins. It also refuses sizes outside 1e-150 to 1e150.

## The rules in detail
### What comes first
These aims come in order, and none is given up for a later one:
1. **A line takes the fewest pages** that it can, at the overlap that you asked for.
2. **The joins keep their clearance** from the landmarks, with every allowed rotation to draw on.
3. **The pages take the rotations that you want most.** The least wanted one that any page takes is as early in your list as it can be. Within that, page 1 takes the most wanted that it can, then page 2, and so on.
4. **The overlaps are equal,** and as wide as those rotations allow. No page turns just to widen them.

### Legends
Legends come after those aims. A page with no clear corner slides, or takes any allowed rotation. Then the overlaps narrow toward what you asked for, and as a last resort the page is split into as many parts as it takes. If that doesn't help, it stays whole and has no legend.

At each rotation, a page is tried centered, and slid half or all of the way along either axis or both. It's split only at eighths of the way between its joins, or beside a landmark that's in the way of one of those.

### After a split
A split gives a line room that its joins were planned without. So these rules apply to any line that has a split page:
1. **A page goes** if its two neighbors have legends and share the overlap that you asked for, unless the new join would be too close to a landmark.
2. **A join that's too close moves clear** if it can take the nearest clear place on either side, at the overlap that you asked for, without costing a page or another join's clearance. Other joins may make way for it. If it can't move, its marks still say what it's too close to.
3. **A page takes a more wanted rotation** that can't hold its stretch, if that would hold it with a legend at the same joins and the overlap that you asked for. A page that the more wanted rotation does hold may still turn to clear a corner before the overlaps narrow.

They come in that order. None of this is done if it would cost a page its legend. The line's overlaps stay equal, and narrow where they must, but never below what you asked for. A split that's no longer needed is undone. `max_pages` counts the pages that are left. Each line counts only its own pages, so the main route keeps no close join or turn in order to carry a side trail. A main page whose stretch has changed may then no longer carry one.

### Arrows
Both kinds of mark get their `heading` by one rule. Take a fortieth of the page's shorter side inside its margins, as a length on the ground, which is 100 m in the example. A mark heads from the place that far before it along its line to the place that far after it, stopping at the line's ends. A junction mark goes by its side trail, with any bridges. If those two places are the same, to within rounding, the mark heads along its own segment. So a small gap at a junction, or a short step back in a GPS track, doesn't turn an arrow around.

### Side trails
A side trail leaves at the place on the main route that's nearest to its first point, and rejoins at the place nearest to its last. Of places that are equally near, it takes the earliest. Any gap is bridged by a straight line that's part of the side trail, so one point is enough for a hut. To draw a bridge, get its junction from a mark, as `page.frame.to_ground(mark.at)`. A junction's *home* is the main page between whose joins it lies, or the later page if it's on a join.

The main route is planned first. Side trails are then placed in order of leaving, with ties in your list's order.
- **A main page carries one** if its stretch includes each of that trail's junctions, and it has room for the whole trail beside its stretch and those that it already carries. The home of the leaving junction is tried first, and then the others in order. The page keeps its rotation and stretch, and is centered on all that it holds unless its legend needs a slide. A page that would lose its legend doesn't carry the trail.
- **Otherwise it gets pages of its own,** planned as a route is, with the same options. They carry no others.

A main page marks every junction from its `start` to its `end`. The mark names the page that carries the side trail, or else that trail's first page where it leaves and its last where it rejoins. That first or last page has a mark that names the junction's home. Legends on every page keep the margin from the main route and all of the side trails.

### Reading forward
A strip map should read from left to right, or up the page. With `read_forward: true`, the guide is planned as above, and then each backward page is turned half a turn about its center.

**Allow the half turns too,** as in `rotations: [0.0, 90.0, -90.0, 180.0]` or `rotations_within(180.0)`. A page never takes a rotation that you didn't allow, so it stays backward if your list doesn't have the opposite of its own. With the default list, no page turns.

A page goes by the two ends of its stretch, on paper. If they're at least as far apart across the page as up and down it, it's *backward* when the stretch ends to the left of where it starts. Otherwise it's backward when the stretch ends below where it starts. Differences within rounding don't count, so a loop isn't backward. A side trail's own page goes by its stretch of that trail, and what a page carries plays no part.

A turned page shows the same ground, and keeps its number, its stretch and what it carries. Its marks stay at the same places on the ground and name the same pages, with their places and headings on the turned paper. Its legend takes the first clear corner of the turned page, which doesn't slide again. Other pages don't change, and nor do the refusals.

## Working on the package
NOTES.md has the rules that must always hold, and the finest of the others. Start reading the code at src/guide.stet, which calls each step in order. src/rounding.stet says which allowance for rounding to use when, and tests/helpers.tests has what the tests share. Before you commit, run `stet prove --thorough` and `stet test --thorough --scripts`.

The claims are at the top of `plan`, and those on reading forward are in src/forward.stet. The proof of coverage is in src/coverage.stet, which rests on src/convexity.stet and src/error_bounds.stet. That the search for nearby landmarks misses none under a legend rests on src/enclosure.stet. None of those four is compiled into your program.
