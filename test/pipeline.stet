// Plans a pipeline with a landmark at each weld. The time should grow in step with its length.
import random

import routepages { Dimensions, Landmark, Options, Point, SideTrail }

import ./long_trail { wander }
import ./timing { timed_plan }

data Pipeline { path: List<Point>, options: Options }

fn straight(length: Int) -> Pipeline {
  landmarks = List.filled_by(length / 12 + 1, index => {
    Landmark { at: Point { x: F64(12 * index), y: 0.0 }, clearance: 2.0 }
  })

  options = Options {
    scale: 1.0,
    page: Dimensions { width: 277.0, height: 190.0 },
    margin: 15.0,
    overlap: 20.0,
    landmarks,
    legend: Dimensions { width: 60.0, height: 35.0 },
  }

  Pipeline { path: [Point.zero(), Point { x: F64(length), y: 0.0 }], options }
}

// Each of these sends the landmarks through other steps of the plan.
type Variety = no_legend | read_forward | split_pages | side_trails

// Returns a line that winds southwest, with its landmarks in no order.
fn winding(variety: Variety, length: Int) -> Pipeline {
  var rng = random.new(7), options = straight(0).options
  path = wander(Point.zero(), 4.0, length / 4, edit rng)
  options.landmarks = path.chunks(3).map(run => Landmark { at: run[0], clearance: 5.0 })
  rng.shuffle(edit options.landmarks)
  match variety {
    :no_legend => options.legend = none
    :read_forward => {
      options.rotations = [0.0, 180.0]
      options.read_forward = true
    }
    :split_pages => options.legend = Dimensions { width: 150.0, height: 90.0 }
    :side_trails => options.side_trails = path.chunks(250).map(run => {
      SideTrail { points: [run[0], run[0] + Point { x: 300.0, y: -300.0 }] }
    })
  }

  Pipeline { path, options }
}

// Whether eight times the length takes nearer 8 times as long than 64. Each time is the best of
// three, since other scripts run beside this one.
fn is_in_step(name: Str, short: Pipeline, long: Pipeline) -> Bool {
  var short_time = F64.infinity(), long_time = F64.infinity()
  for _ in 0..3 {
    short_time = min(short_time, timed_plan(short.path, short.options).1)
    long_time = min(long_time, timed_plan(long.path, long.options).1)
  }

  Console.print("{name}: {short_time.to_fixed(2)} s, and then {long_time.to_fixed(2)} s")
  long_time <= 28.0 * short_time
}

fn main() -> u8 {
  too_slow = Variety.all.count(variety => {
    not is_in_step(variety.name, winding(variety, 75_000), winding(variety, 600_000))
  })

  if too_slow > 0 { return 1 }
  for (length, count) in [(500_000, 2203), (2_000_000, 8811)] {
    Pipeline { path, options } = straight(length)
    pages = routepages.plan(path, options)
    if pages.size != count or pages.any(page => page.legend is none) { return 1 }
  }

  if is_in_step("straight", straight(250_000), straight(2_000_000)) { 0 } else { 1 }
}
