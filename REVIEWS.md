# Reviews

## 2027-01-08, at aee0890
One bug, which costs a page. No plan panicked, missed part of a trail, or hid one under a legend.

Unless a case says otherwise, it has a scale of 25, a page of 277 by 190, a margin of 15, an overlap of 500 and the one rotation 0.

### Bug: a guide has a page that neither the route nor any legend needs
**Input.** The route through (0, 0), (-1000, 4000), (-6000, 3000), (-2000, 6000), (0, 6000) and (-5000, 7000), with a legend of 60 by 35.

**What it did.** It gave these three pages. With `max_pages: 2` it refused, as `too_many_pages`.

| Page | Stretch | Legend |
|-|-|-|
| 1 | 0 to 10,888.8 | bottom left |
| 2 | 3,092.3 to 17,409.0 | top left |
| 3 | 9,612.5 to 21,321.1 | top right |

**The right answer** is two pages. Pages 1 and 3, just as they are, show the whole route, share 1,276 where 500 was asked for, and each have a legend. Rule 5 in NOTES.md allows an extra page only to make room for a legend, and the README gives up overlap before it splits a page. NOTES.md does say that a page's own joins aren't moved to clear a corner, but rule 5 must always hold, and the plan already has both corners.

It's rare. Of 150,000 random routes of up to seven points, 46 had a page whose two neighbors had legends and shared the overlap: 5 with this legend, and 41 with one of 80 by 60.

### For the owner to decide
Each of these follows README.md or NOTES.md, but could hurt a user.
1. **`read_forward` can leave pages backward, and doesn't say so.** From (9000, 0) to (0, 0), both pages stay at 0 with the default rotations, and with `rotations_within(90.0)`. The ticket turns every backward page. Going out to 180 isn't enough if the step doesn't divide it: with `rotations_within(180.0, step: 8.0)`, the page from (7000, 0) to (0, 0) stays backward at 32. This is the open question in NOTES.md.
2. **A legend can take minutes where the corners are crowded, even on a small input.** A survey of 200 points, back and forth in 100 lines that are 50 km long and 500 m apart, took 79 s with a legend of 60 by 35 and `rotations_within(180.0)`. With no legend it took 0.03 s. The legend also took it from 701 pages to 861, of which 549 still had none. With those options, 500 side trails of 8 km from one place took 146 s, against 3 s.
3. **A junction right at the end of a page's stretch can be left off it, which can cost a page.** From (0, 0) to (9000, 0), page 1 ends at 6,174.9999997, where the side trails' ticket says 6,175, "ends included". An alternative through (2000, 0), (2000, 1000), (6175, 1000) and (6175, 0) gets no rejoining mark there, and takes a third page. If it rejoins at 6,174.999, page 1 carries it.
4. **A tiny gap turns a junction's arrow around.** On that route, a spur from (1000, -0.01) north to (1000, 3000) has a mark that heads (0, -1), along its bridge of 1 cm. Surveyed trails seldom start exactly on the route.
5. **On a loop, an alternative that ends at the finish rejoins at the start.** Take the loop through (0, 0), (15000, 0), (15000, 9000), (0, 9000) and (0, 0), and an alternative through (0, 1500), (-500, 700) and (0, 0). It takes a tenth page, which sends the reader on to page 1. If it ends at (0, 1), nine pages do.
6. **A landmark can be on no page, with nothing to say so.** From (0, 0) to (9000, 0), one at (1000, 2400) is 1 mm off the top of page 1, which has 80 mm to slide.

### What I tried
I used a caller and a separate model in Python, and committed neither.
- **150,000 random requests,** most on whole numbers for the ties, with loops, routes that come back, landmarks, legends, side trails and reading forward. I checked the marks, the legends' corners, which pages turn and `max_pages`. With no legend I also checked the page count, the joins' clearance and the carrying.
- **60,000 of them again,** for the order of rotations and the widest overlap, and then reversed, turned, moved, resampled and in other units. Rounding changed a few exact ties. At worst, a resampled route took 56 pages for 54, with an overlap of 95% of what a page holds.
- **Edges:** one point, a legend as large as the page, the largest and smallest floats, and a `max_pages` of 0 or less.
- **Sizes:** a million points (7 s), 20,000 landmarks, 200 side trails, 100 laps, and long pauses in a GPS track. All took seconds.
- The ticket's seven cases, the places of the demo's labels, and the README's example in a new project. All were right.

## 2027-01-08, at 222de63
A second review of the same code, which looked at what legends do to the other rules, and at time. It found two more bugs. The one above still stands. The cases have the same defaults as those above.

### Bug 1: pages that were split for a legend turn just to keep overlap that nobody asked for
**Input.** The route through (0, 0), (6000, -6000), (10000, -6000), (10000, -12000) and (6000, -11000), with the rotations 0 and then 90, and a legend of 60 by 35.

**What it did.** It gave four pages that share 2,445.6 at each join, and turned the last two to 90.

| Page | Stretch | Rotation | Its stretch at the same joins, with an overlap of 500 |
|-|-|-|-|
| 1 | 0 to 5,656.9 | 0 | 0 to 4,684.0 |
| 2 | 3,211.2 to 10,930.9 | 0 | 4,184.0 to 9,958.1 |
| 3 | 8,485.3 to 16,769.7 | 90 | 9,458.1 to 15,796.8 |
| 4 | 14,324.0 to 22,608.4 | 90 | 15,296.8 to 22,608.4 |

**The right answer** is four upright pages. Each stretch in the last column fits at 0 with a legend, and with `rotations: [0.0]` the package itself gives four upright pages that all have one. Rule 8 in NOTES.md must always hold: no page takes a rotation that I want less just to get more overlap than I asked for. A page may turn to clear a corner, but these don't turn for that. With the extra overlap their stretches are 4,284 and 4,161 tall, and an upright page holds 4,000.

Of 100,000 random routes of up to seven points, 169 had such a page: 18 with this legend, and 151 with one of 80 by 60. So did 3 of 400 winding trails of 30 km, with the larger legend and `rotations_within(45.0, step: 5.0)`.

### Bug 2: a long line with landmarks all along it takes minutes
**Input.** A pipeline from (0, 0) to (2000000, 0), with a scale of 1, an overlap of 20 and a legend of 60 by 35. It has a landmark for each weld, at (0, 0), (12, 0), (24, 0) and so on, each with a clearance of 2.

**What it did.** It took 127 s, or 55 s with no legend. Doubling the length takes about four times as long.

| Length | Landmarks | Pages | Time |
|-|-|-|-|
| 125 km | 10,417 | 551 | 0.5 s |
| 500 km | 41,667 | 2,203 | 8 s |
| 1,000 km | 83,334 | 4,406 | 30 s |
| 2,000 km | 166,667 | 8,811 | 127 s |
| 2,000 km | none | 8,811 | 0.04 s |

**The right answer** is the same plan in seconds, since sixteen lengths of 125 km would take 9 s in all. SPEC.md names pipeline surveys, and neither of the README's slow cases applies: every page has a corner, and each landmark is passed once. It does take a large job. A million-point trail at 1:1,250, with 20,000 landmarks and 11,216 pages, took 57 s.

### For the owner to decide
Each of these follows README.md or NOTES.md, but could hurt a user.
1. **A title strip can double the pages, where a tenth more would do.** From (0, 0) to (100000, 50000) takes 18 pages, and 36 with a legend of 277 by 40. With the joins moved, 20 pages all have that legend, by the same slides.
2. **After a split, a join stays near a landmark that it could leave for free.** Take the route through (0, 0), (-1000, -4000), (-7000, -5000) and (-7000, -1000), with a legend of 60 by 35 and a landmark at (-900, -3700) of clearance 500. The first join is at 3,685.2, which is 125 from it. At 3,300 it's clear, with the same three pages, overlap and legends. NOTES.md says that joins aren't moved after a split, but its rule 6 has no such exception.
3. **A legend can slide landmarks off the page.** From (0, 0) to (6000, 0), the one page shows landmarks at (200, ±2000) and (5800, ±2000). With a legend of 60 by 35 it slides north, and the southern two are on no page.
4. **Overlap that nobody asked for can cost a side trail a page.** From (0, 0) to (9000, 0), a hut at (-500, 300) gets a third page. Page 1 has no room for it only because it shares 3,350 with page 2.
5. **A bridge can be a long trail that doesn't exist.** From (0, 0) to (20000, 0), take an alternative through (2000, 0), (2000, 9000), (15000, 9000) and (15000, 0). A hut 100 m from it, at (8000, 9100), gets three pages of a straight line from the main route. Likewise a spur that's listed from its far end, through (3000, 2000), (2000, 1500) and (1000, 0), is marked as leaving at 3,000, and has no mark at 1,000.
6. **One step back in a GPS track can turn a continuation arrow around.** Through (0, 0), (4500.5, 0), (4499.5, 0) and (9000, 0), page 1's mark heads (-1, 0), away from page 2.

### What I tried
I used a caller and a separate model in Python, and committed neither.
- **50,000 random requests, all with a legend,** up to a strip along a whole edge, on five shapes of page, most with landmarks or side trails. I checked each page's slide, rotation and corner, which page carries each side trail, and the continuation marks. None panicked, and no legend hid anything. The model chose another corner or slide in 48, all at ties that rounding decides.
- **Times** for 16 large jobs, including noisy GPS tracks, spikes, 20,000 huts, 3,601 rotations, clearances of 20 km and 146,000 pages. Each took under a minute.
- **Reading forward** with steps from 0.05 to 7.2 degrees that divide 180. No page stayed backward.
- **"No data" coordinates,** such as -3.4e38, in side trails and landmarks, and the frames and refusals from a project that adds the package. All were right.
