import ./dispatcher { Assignment, Dispatcher }
import ./lattice { Direction }
import ./plain
import ./scheduler { Crew }
import ./segments { Segment, Tray }

// The ion goes 3 hops east and 4 north, and on the way rattles up and down 500 times.
test "the report of a history" {
  var path = [Direction.east] + List.filled_by(1000, i => [Direction.up, :down][i % 2])
  path.extend([:east, :east, :north, :north, :north, :north])
  history = plain.history_of(site("aaa"), plain.walk_along(site("aaa"), path))

  expect of_history(history, top: 3) == """
    History from aaa to dea
      segments                       1
      hops                       1,007
    Distance
      along the path             302.1 nm
      start to end                 1.5 nm
    Visits
      sites visited                  8 of 4,096
      baa                          501 (49.8%)
      bab                          500 (49.7%)
      caa                            1 (0.1%)

    """
}

// The ion goes east by the same number of hops in each segment.
fn drifting(segments: Size, hops: Int) -> Diffusion {
  var diffusion = Diffusion.new(segments)
  for done in 1..=segments { diffusion.add([done * hops, 0, 0]) }
  diffusion
}

test "the report of the diffusion" {
  expect of_diffusion(drifting(segments: 41, hops: 3), seconds: 41e-9) == """
    Diffusion
      time                   4.100e-08 s
      coefficient            2.700e-06 cm2/s (rough: run longer)
      error                  0.000e+00 cm2/s
      window                         2 segments
    Mean squared displacement, by segments in a window
      1                      8.100e-01 nm2 in 1.000e-09 s (41 windows)
      2                      3.240e+00 nm2 in 2.000e-09 s (20 windows)

    """
}

type FewSegments = Int where 1 <= it <= 700
type Pace = Int where 0 <= it <= 12

// The pace is in hops for each segment, and decides which length the coefficient comes from.
test "a coefficient is marked just when its length fits into the history fewer than 80 times" (
  segments: FewSegments,
  pace: Pace,
) {
  diffusion = drifting(segments, pace)
  is_rough = diffusion.estimate(seconds: 1.0) is some(found) and segments < 80 * found.window
  marked = of_diffusion(diffusion, seconds: 1.0).lines().filter(line => line.contains("rough"))
  expect marked.size == if is_rough { 1 } else { 0 }
  for line in marked {
    expect line.starts_with("  coefficient ") and line.ends_with(" cm2/s (rough: run longer)")
  }
}

test "a long window's length has commas" {
  var diffusion = Diffusion.new(20_480)
  for done in 1..=20_480 { diffusion.add([done / 150, 0, 0]) }
  text = of_diffusion(diffusion, seconds: 20.0)
  expect text.contains("  window                     1,024 segments\n")
  expect text.contains("\n  1,024                  ")
}

test "an ion that gets nowhere has no coefficient" {
  expect of_diffusion(drifting(segments: 20, hops: 0), seconds: 20.0) == """
    Diffusion
      time                   2.000e+01 s
      coefficient              unknown (needs more segments)
    Mean squared displacement, by segments in a window
      1                      0.000e+00 nm2 in 1.000e+00 s (20 windows)

    """
}

test "a history with too few windows lists none, however far it goes" {
  expect of_diffusion(drifting(segments: 19, hops: 1000), seconds: 1.0) == """
    Diffusion
      time                   1.000e+00 s
      coefficient              unknown (needs more segments)

    """
}

test "the report of the work" {
  crew = Crew { workers: 2, batch_size: 2 }
  var dispatcher = Dispatcher.new(start: 0, goal: 2, capacity: 5, crew), tray = Tray {}
  expect dispatcher.trade(edit tray) is :simulate

  // The first segment leaves the site, so the second is never used.
  for assignment in [Assignment.simulate, :stop] {
    tray = Tray { finished: tray.orders.map(order => Segment { order, end: 1 }) }
    expect dispatcher.trade(edit tray) == assignment
  }

  expect of_work(dispatcher.work()) == """
    Work, in segments, by 2 workers
      simulated                      3
      unused                         1 (33.3%)
        discarded                    0
        left over                    1
      most stockpiled                1 of 5

    """
}

fn site(name: Str) -> lattice.Site { lattice.site_named(name) else panic("no such site") }
