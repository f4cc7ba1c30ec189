// Checks finished pages against the request. It knows nothing of how they were planned, so a slip
// in the search can't reach the printer.
import ./job { Job }
import ./page { Page }
import ./route { Stretch }

pub fn passes_audit(job: Job, pages: [Page]) -> Bool {
  leaves_no_gap(pages, job.route.length(), job.options.overlap)
    and pages.all(sheet => keeps_margin(job, sheet))
}

// Whether the pages run in order from one end of the path to the other, with the overlap.
pub fn leaves_no_gap(pages: [Page], length: F64, overlap: F64) -> Bool {
  if pages.is_empty() { return false }
  for index in 1..pages.size {
    if not follows(pages[index - 1], pages[index], overlap) { return false }
  }

  pages[0].start == 0.0 and pages[pages.size - 1].end == length
}

fn follows(earlier: Page, later: Page, overlap: F64) -> Bool {
  earlier.start <= later.start and earlier.end <= later.end and earlier.end - later.start >= overlap
}

// A page is convex, so it holds a whole segment if it holds both ends.
fn keeps_margin(job: Job, sheet: Page) -> Bool {
  margin = job.options.margin - job.tolerance() / job.options.scale
  size = job.options.page
  job.route.points_of(Stretch { start: sheet.start, end: sheet.end }).all(ground => {
    paper = sheet.frame.to_paper(ground)
    margin <= paper.x <= size.width - margin and margin <= paper.y <= size.height - margin
  })
}
