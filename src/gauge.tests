import sim
import tasks
import ./segments { Order, Ticket }

// The reading of a segment that stays at site 0, and goes some laps east.
fn reading(number: Size, worker: u8, slot: Size, laps: i32, ticks: Ticks) -> Reading {
  segment = Segment { order: Order { site: 0, number }, end: 0, ticket: Ticket { worker, slot } }
  Reading { segment, laps: [laps, 0, 0], ticks }
}

test "a reading only counts once its segment is spliced" {
  var gauge = Gauge.new(start: 0, goal: 2)
  first = reading(0, worker: 2, slot: 3, laps: -1, ticks: 5)
  discarded = reading(7, worker: 0, slot: 3, laps: 100, ticks: 100)
  second = reading(1, worker: 0, slot: 3, laps: 3, ticks: 6)
  left_over = reading(2, worker: 0, slot: 0, laps: 100, ticks: 100)
  for arrival in [discarded, second, left_over, first] { gauge.keep(arrival) }
  expect gauge.now == Point { site: 0 }

  gauge.advance(first.segment)
  expect gauge.now == Point { segments: 1, clock: 5, site: 0, moved: [-16, 0, 0] }
  gauge.advance(second.segment)
  expect gauge.now == Point { segments: 2, clock: 11, site: 0, moved: [32, 0, 0] }
}

test "a segment that's counted again ends the run, even if its slot has been filled again" {
  var gauge = Gauge.new(start: 0, goal: 2)
  first = reading(0, worker: 0, slot: 0, laps: 0, ticks: 1)
  gauge.keep(first)
  gauge.advance(first.segment)
  if each(false, true) {
    gauge.keep(reading(1, worker: 0, slot: 0, laps: 0, ticks: 1))
  }

  sim.allow_panics(1)
  expect tasks.isolated(() => {
    var again = copy gauge
    again.advance(first.segment)
  }) fails tasks.StopReport { .. }
}

test "there's a row for the start, for every Nth segment, and for the last, once" {
  (interval, expected): (Interval?, List<Int>) = each(
    (none, []),
    (1, [0, 1, 2, 3, 4, 5, 6]),
    (3, [0, 3, 6]),
    (4, [0, 4, 6]),
    (6, [0, 6]),
    (Int.max_value(), [0, 6]),
  )
  var gauge = Gauge.new(start: 0, goal: 6, interval)
  for number in 0..6 {
    next = reading(number, worker: 0, slot: 0, laps: 1, ticks: 10)
    gauge.keep(next)
    gauge.advance(next.segment)
  }

  expect gauge.rows
    == expected.map(n => Point { segments: n, clock: 10 * n, site: 0, moved: [16 * n, 0, 0] })
}

test "time is up once the clock reads the deadline, and that segment gets a row, once" {
  (time, expected): (Int, List<Int>) =
    each((1, [0, 1]), (29, [0, 2, 3]), (30, [0, 2, 3]), (31, [0, 2, 4]))
  var gauge = Gauge.new(start: 0, goal: 6, interval: 2, Deadline { time, pace: 10 })
  while not gauge.is_out_of_time() {
    next = reading(gauge.now.segments, worker: 0, slot: 0, laps: 0, ticks: 10)
    gauge.keep(next)
    gauge.advance(next.segment)
  }

  expect gauge.rows.map(row => row.segments) == expected
}
