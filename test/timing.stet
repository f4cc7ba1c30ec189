// The timer that the scripts share. They compare times, and don't limit them, so that a slow
// machine passes too.
import routepages { Options, Page, Point }

// Returns the pages, and the seconds that they took.
pub fn timed_plan(path: [Point], options: Options) -> (List<Page>, F64) {
  started = Clock.monotonic()
  pages = routepages.plan(path, options)
  (pages, (Clock.monotonic() - started).float_seconds())
}
