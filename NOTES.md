# Notes

## Open questions
- **May a page be added to keep a join off a point of interest?** The spec asks for few pages and
  moves the joins afterward, so none is added. A join that can't get clear says so.
- **What if the path leaves no corner clear?** The spec wants one for each legend, so that
  wins over few pages, and the page is split in two. If that doesn't help, the page stays whole and
  gets no legend, since hiding the line seemed worse.

## Rules that must always hold
1. No part of my route is missing: all of it is on some page, with the full margin around it.
2. Every page has the size and exactly the scale that I asked for, and a rotation that I allowed.
3. Each page shares at least the length of path that I asked for with the next.
4. Pages are numbered in travel order, and a continuation mark names the page that really follows.
5. I don't print more pages than the route needs, except to make room for a legend.
6. If the joins can all stay clear of my points of interest without an extra page, they do.
7. A legend never hides the route, its margin or a point of interest.
