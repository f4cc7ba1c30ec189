# Notes

## Rules that must always hold
README.md says what a line, a stretch and a join are.
1. No part of my route or of a side trail is missing. All of it is on a page, with the full margin
   around it. A side trail is on the page that carries it, or on its own pages.
2. Every page has the size and exactly the scale that I asked for, and a rotation that I allowed.
3. Each page shares at least the length of path that I asked for with the next on its line.
4. Each line's pages are numbered in travel order, and a continuation mark names the page that really
   follows on that line.
5. A junction mark names a page that really shows that junction.
6. Every arrow shows the way that its line runs around the mark, over a fortieth of the page's
   shorter side inside its margins each way.
7. I don't print more pages than a line needs, except to make room for a legend.
8. If the joins can all stay clear of my points of interest without an extra page, they do.
9. No page takes a rotation that I want less just to get more overlap than I asked for. With no
   legend, keeping to the rotations that I want most never costs me a page, and never leaves a join
   too close to a landmark when all of the joins could have been clear.
10. A legend never hides the route, a side trail, their margins or a point of interest.
11. Splitting a page for its legend never leaves a page, a close join or a turn that the rules under
    "After a split" in README.md would remove. None of those rules costs a page its legend, or any of
    the overlap that I asked for.
12. Reading forward never changes how many pages there are or the ground that any of them shows, and
    never costs a page its legend.

## Other rules that a user would notice
### Pages
- A page takes the first rotation that holds its stretch, and is centered on that and the side trails
  that it carries, unless the legend needs more. Its frame often shows more than its stretch.
- A path with one point, or with no length, gets one page. Repeated points are ignored.
- A page has to hold a millionth more than the overlap, unless it's the last. One that would move on
  by no more than rounding is left out.

### Landmarks
- A landmark's clearance is a straight-line distance, and counts each time that the route passes it.
  A join that's exactly that far away, to within rounding, is clear.
- A landmark's clearance is offered in steps: 1/64, 1/32, 1/16, 1/8, and then each quarter. Every join
  is offered a step from every landmark before any is offered more, and a page turns even for one
  step. Where two compete for the same step, the earlier join wins, and then the landmark that's
  listed first.

### Legends
- A legend touches the page's edges. The corners are tried in the order bottom right, bottom left,
  top right, top left. Of a landmark it avoids the point and the margin, and not the whole clearance.
- A legend's margin has square corners, and stops at the page's edges. Touching it, to within
  rounding, counts as inside. A landmark that's over a page's diagonal from the start of the stretch
  gets no such allowance.
- Overlap that wasn't asked for is given up for legends a quarter at a time. All of it goes if that
  lets more of the pages be split, or into fewer parts.
- A page isn't split for its legend if a new join would have to be too close to a landmark.

### After a split
- When a page goes, its neighbors join as near the middle of what they shared as they can, unless
  another eighth of it, or a place beside a landmark, gives them more wanted rotations.
- A join that's too close takes the side of its landmarks that needs the more wanted rotations, or
  else the nearer. If its two pages have a corner as one, the join goes instead.
- If that join can't move alone, the clear joins behind it make way. Each goes to the farthest clear
  place that its page reaches, or as many eighths of the way back as that page's legend needs.
- The overlaps narrow by quarters, or to the least that the neighbors of a spare page share. What
  neighbors shared before that still counts.

### Side trails
- A side trail may rejoin the main route before the place where it left. A gap that's only rounding
  isn't bridged.
- Junctions that are within rounding of each other have the same distance, so my list's order decides.
  One that's within rounding of a join, or of a page's `start` or `end`, is on it. Those are the
  numbers that are returned, which can be off a round one by about a billionth of a page's stretch.
- A page that has no legend can still carry a side trail, and gets one if moving clears a corner.
- A side trail that's carried is never refused for the overlap, and never gives up its place to let
  more be carried.

### Reading forward
- A backward page takes the first rotation in my list that's half a turn from its own, to within
  rounding, even if I want that one less. It has it as I wrote it, so 90 may become -90 or 270.
- On a line of several pages, the rounding that can't make a page backward is a billionth of the
  line's length, up to a millionth of the page's shorter side. On a line of one page it's far less.
- If rounding leaves a turned page no clear corner, its legend covers the ground that it did before.
  Should even that bring a landmark within its margin, the page stays backward.
