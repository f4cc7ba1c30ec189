# Notes

## Open questions
- **May a page be added to keep a join off a point of interest?** The spec asks for few pages and
  moves the joins afterward, so none is added. A join that can't get clear says so.
- **What if the path leaves no corner clear?** The spec wants one for each legend, so that
  wins over few pages, and the page is split into as few parts as it takes. If that doesn't help, the
  page stays whole and gets no legend, since hiding the line seemed worse.
- **How hard should a corner be looked for?** A page is tried centered, and slid half or all of the
  way along each axis, at each rotation. It's split only at eighths of the way between its joins, or
  beside a landmark that's in the way of one. So a corner that needs some other slide or split is
  missed. Its own joins aren't moved, though that could save a split.
- **Should a page be turned only to widen its overlap?** It is now. With turns of up to 45 degrees, a
  line due east that two upright pages would hold can get two at 31 degrees. The alternative is to
  widen only as far as the more wanted rotations allow.
- **Should a point of interest beside the path be kept on a page?** It isn't now, and a page may even
  slide off one to clear a corner.

## Rules that must always hold
1. No part of my route is missing: all of it is on some page, with the full margin around it.
2. Every page has the size and exactly the scale that I asked for, and a rotation that I allowed.
3. Each page shares at least the length of path that I asked for with the next.
4. Pages are numbered in travel order, and a continuation mark names the page that really follows.
5. I don't print more pages than the route needs, except to make room for a legend.
6. If the joins can all stay clear of my points of interest without an extra page, they do.
7. A legend never hides the route, its margin or a point of interest.

## Other rules that a user would notice
- A page shows one unbroken stretch. A route that comes back the same way gets those pages again.
- A join is the middle of the stretch that two pages share. Frames often show more than that stretch.
- All joins have the same overlap, so one awkward landmark or legend can narrow every one of them.
- A page is centered on its stretch at the first rotation that holds it, unless the legend needs more.
- A landmark's clearance is a straight-line distance, and counts each time that the route passes it.
  A join that's exactly that far away, to within rounding, is clear.
- A landmark's clearance is offered in steps: 1/64, 1/32, 1/16, 1/8, and then each quarter. Every join
  is offered a step from every landmark before any is offered more. Where two compete for the same
  step, the earlier join wins, and then the landmark that's listed first.
- Joins aren't moved again once a page is split for its legend, even if one could then get clear.
- A legend touches the page's edges. The corners are tried in the order bottom right, bottom left,
  top right, top left. Of a landmark it avoids the point and the margin, and not the whole clearance.
- A legend's margin has square corners, and stops at the page's edges. Touching it, to within
  rounding, counts as inside.
- Overlap that wasn't asked for is given up for legends a quarter at a time. All of it goes if that
  lets more of the pages be split, or into fewer parts.
- A page isn't split for its legend if a new join would have to be too close to a landmark.
- A path with one point, or with no length, gets one page. Repeated points are ignored.
- A page has to hold a millionth more than the overlap, unless it's the last.
- `beyond_precision` refuses a path whose length or coordinates are over about 30 million times the
  page's shorter side inside its margins, and sizes outside 1e-150 to 1e150.
