// The plain version, which other tests compare with. It has no splicer, scheduler or stockpile, and
// simulates each segment hop by hop, when the history needs it.
import random
import ./deadline { Deadline }
import ./gauge { Point }
import ./history { History, Totals }
import ./hops { HopTable }
import ./lattice { Direction, Site }
import ./ledger { Contents, Ledger }
import ./material { Material }
import ./segments { Order, Segment }
import ./walker { Walker }
import ./cages
import ./stays

pub fn history_from(start: Site, count: Int, take walker: Walker, hop_table: HopTable) -> History {
  var history = History.new(start), totals = Totals.new(), uses = Map<Int, Int>()
  for _ in 0..count {
    order = Order { site: history.end, number: uses.get(history.end) else 0 }
    (end, contents) = walker.simulate(hop_table, order)
    history.append(Segment { order, end })
    totals.add(contents)
    uses.increment(order.site)
  }

  history.add_totals(totals)
  history
}

// Makes the history of a single segment.
pub fn history_of(start: Site, simulated: (Site, Contents)) -> History {
  var history = History.new(start)
  extend(edit history, simulated)
  history
}

pub fn extend(edit history: History, simulated: (Site, Contents)) {
  var totals = Totals.new()
  totals.add(simulated.1)
  history.append(Segment { order: Order { site: history.end, number: 0 }, end: simulated.0 })
  history.add_totals(totals)
}

// Simulates an ion that's told which way to go.
pub fn walk_along(start: Site, path: [Direction]) -> (Site, Contents) {
  var ledger = Ledger.new(), site = start
  for direction in path {
    ledger.record(hops.leaving(site, direction))
    site = lattice.neighbor(site, direction)
  }

  (site, ledger.close())
}

// How long a hop from the site takes, straight from the barriers.
pub fn seconds_at(crystal: Material, temperature: Int, site: Site) -> F64 {
  kt = 8.617333262e-5 * F64(temperature)
  1.0 / Direction.all.sum(direction => 1e13 * (-crystal.barrier(site, direction) / kt).exp())
}

// Where the ion is at the start and after each segment, with its clock in seconds.
pub data Stop { seconds: F64, site: Site, moved: lattice.Displacement }

// This times and follows every hop by itself, and uses no tallies, laps or ticks.
pub fn stops_from(
  start: Site,
  count: Int,
  length: Int,
  seed: Int,
  luck: Int,
  temperature: Int,
) -> List<Stop> {
  crystal = Material.new(seed)
  hop_table = HopTable.new(crystal, temperature)
  var now = Stop { seconds: 0.0, site: start, moved: [0; 3] }, uses = Map<Int, Int>()
  var stops: List<Stop> = [now]
  for _ in 0..count {
    var rng = random.stream(luck, 1 + (uses.get(now.site) else 0) * 4096 + now.site)
    uses.increment(now.site)
    for _ in 0..length {
      hop = hop_table.next(hops.arriving(cages.place_of(now.site)), u32(rng.next() >> 32))
      next = cages.site_at(hops.destination(hop))
      direction = Direction.all.first_where(
        direction => lattice.neighbor(now.site, direction) == next
      ) else panic("the path jumps")
      now.seconds += seconds_at(crystal, temperature, now.site)
      now.moved[direction.axis] += direction.step
      now.site = next
    }

    stops.push(now)
  }

  stops
}

// A time that's halfway through the history's `count`th segment.
pub fn seconds_during(stops: [Stop], count: Int) -> F64 {
  (stops[count - 1].seconds + stops[count].seconds) / 2.0
}

// At its pace, it would take about `guess` segments.
pub fn deadline_during(stops: [Stop], count: Int, guess: Int) -> Deadline {
  time = deadline.parse("{seconds_during(stops, count)}") else panic("it's a time")
  Deadline { time, pace: time / guess + 1 }
}

pub fn Stop.is_at(self, point: Point) -> Bool {
  point.site == @site
    and point.moved == @moved
    and is_close(stays.seconds(point.clock), @seconds, 1e-10)
}

pub fn is_close(found: F64, expected: F64, share: F64) -> Bool {
  (found - expected).abs() <= share * expected.abs()
}
