import ./dispatcher { Assignment, Dispatcher }
import ./lattice { Direction }
import ./plain
import ./scheduler { Crew }
import ./segments { Segment, Tray }

// The ion goes 3 hops east and 4 north, and on the way rattles up and down 500 times.
test "the report of a history" {
  var path = [Direction.east] + List.filled_by(1000, i => [Direction.up, :down][i % 2])
  path.extend([:east, :east, :north, :north, :north, :north])
  history = plain.history_of(site("aaa"), plain.walk_along(site("aaa"), path))

  expect of_history(history, top: 3) == """
    History from aaa to dea
      segments                       1
      hops                       1,007
    Distance
      along the path             302.1 nm
      start to end                 1.5 nm
    Visits
      sites visited                  8 of 4,096
      baa                          501 (49.8%)
      bab                          500 (49.7%)
      caa                            1 (0.1%)

    """
}

test "the report of the work" {
  crew = Crew { workers: 2, batch_size: 2 }
  var dispatcher = Dispatcher.new(start: 0, goal: 2, capacity: 5, crew), tray = Tray {}
  expect dispatcher.trade(edit tray) is :simulate

  // The first segment leaves the site, so the second is never used.
  for assignment in [Assignment.simulate, :stop] {
    tray = Tray { finished: tray.orders.map(order => Segment { order, end: 1 }) }
    expect dispatcher.trade(edit tray) == assignment
  }

  expect of_work(dispatcher.work()) == """
    Work, in segments, by 2 workers
      simulated                      3
      unused                         1 (33.3%)
        discarded                    0
        left over                    1
      most stockpiled                1 of 5

    """
}

fn site(name: Str) -> lattice.Site { lattice.site_named(name) else panic("no such site") }
