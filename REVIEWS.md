# Reviews

## 2027-01-08, at aee0890
One bug, which costs a page. No plan panicked, missed part of a trail, or hid one under a legend.

Unless a case says otherwise, it has a scale of 25, a page of 277 by 190, a margin of 15, an overlap of 500 and the one rotation 0.

### Bug: a guide has a page that neither the route nor any legend needs
**Input.** The route through (0, 0), (-1000, 4000), (-6000, 3000), (-2000, 6000), (0, 6000) and (-5000, 7000), with a legend of 60 by 35.

**What it did.** It gave these three pages. With `max_pages: 2` it refused, as `too_many_pages`.

| Page | Stretch | Legend |
|-|-|-|
| 1 | 0 to 10,888.8 | bottom left |
| 2 | 3,092.3 to 17,409.0 | top left |
| 3 | 9,612.5 to 21,321.1 | top right |

**The right answer** is two pages. Pages 1 and 3, just as they are, show the whole route, share 1,276 where 500 was asked for, and each have a legend. Rule 5 in NOTES.md allows an extra page only to make room for a legend, and the README gives up overlap before it splits a page. NOTES.md does say that a page's own joins aren't moved to clear a corner, but rule 5 must always hold, and the plan already has both corners.

It's rare. Of 150,000 random routes of up to seven points, 46 had a page whose two neighbors had legends and shared the overlap: 5 with this legend, and 41 with one of 80 by 60.

### For the owner to decide
Each of these follows README.md or NOTES.md, but could hurt a user.
1. **`read_forward` can leave pages backward, and doesn't say so.** From (9000, 0) to (0, 0), both pages stay at 0 with the default rotations, and with `rotations_within(90.0)`. The ticket turns every backward page. Going out to 180 isn't enough if the step doesn't divide it: with `rotations_within(180.0, step: 8.0)`, the page from (7000, 0) to (0, 0) stays backward at 32. This is the open question in NOTES.md.
2. **A legend can take minutes where the corners are crowded, even on a small input.** A survey of 200 points, back and forth in 100 lines that are 50 km long and 500 m apart, took 79 s with a legend of 60 by 35 and `rotations_within(180.0)`. With no legend it took 0.03 s. The legend also took it from 701 pages to 861, of which 549 still had none. With those options, 500 side trails of 8 km from one place took 146 s, against 3 s.
3. **A junction right at the end of a page's stretch can be left off it, which can cost a page.** From (0, 0) to (9000, 0), page 1 ends at 6,174.9999997, where the side trails' ticket says 6,175, "ends included". An alternative through (2000, 0), (2000, 1000), (6175, 1000) and (6175, 0) gets no rejoining mark there, and takes a third page. If it rejoins at 6,174.999, page 1 carries it.
4. **A tiny gap turns a junction's arrow around.** On that route, a spur from (1000, -0.01) north to (1000, 3000) has a mark that heads (0, -1), along its bridge of 1 cm. Surveyed trails seldom start exactly on the route.
5. **On a loop, an alternative that ends at the finish rejoins at the start.** Take the loop through (0, 0), (15000, 0), (15000, 9000), (0, 9000) and (0, 0), and an alternative through (0, 1500), (-500, 700) and (0, 0). It takes a tenth page, which sends the reader on to page 1. If it ends at (0, 1), nine pages do.
6. **A landmark can be on no page, with nothing to say so.** From (0, 0) to (9000, 0), one at (1000, 2400) is 1 mm off the top of page 1, which has 80 mm to slide.

### What I tried
I used a caller and a separate model in Python, and committed neither.
- **150,000 random requests,** most on whole numbers for the ties, with loops, routes that come back, landmarks, legends, side trails and reading forward. I checked the marks, the legends' corners, which pages turn and `max_pages`. With no legend I also checked the page count, the joins' clearance and the carrying.
- **60,000 of them again,** for the order of rotations and the widest overlap, and then reversed, turned, moved, resampled and in other units. Rounding changed a few exact ties. At worst, a resampled route took 56 pages for 54, with an overlap of 95% of what a page holds.
- **Edges:** one point, a legend as large as the page, the largest and smallest floats, and a `max_pages` of 0 or less.
- **Sizes:** a million points (7 s), 20,000 landmarks, 200 side trails, 100 laps, and long pauses in a GPS track. All took seconds.
- The ticket's seven cases, the places of the demo's labels, and the README's example in a new project. All were right.
