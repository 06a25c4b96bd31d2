// The plain version, which other tests compare with. It has no splicer, scheduler or stockpile, and
// simulates each segment hop by hop, when the history needs it.
import ./history { History, Totals }
import ./hops { HopTable }
import ./lattice { Direction, Site }
import ./ledger { Contents, Ledger }
import ./material { Material }
import ./segments { Order, Segment }
import ./walker { Walker }

pub fn history_from(start: Site, count: Int, take walker: Walker, hop_table: HopTable) -> History {
  var history = History.new(start), totals = Totals.new(), uses = Map<Int, Int>()
  for _ in 0..count {
    order = Order { site: history.end, number: uses.get(history.end) else 0 }
    (end, contents) = walker.simulate(hop_table, order)
    history.append(Segment { order, end })
    totals.add(contents)
    uses.increment(order.site)
  }

  history.add_totals(totals)
  history
}

// Makes the history of a single segment.
pub fn history_of(start: Site, simulated: (Site, Contents)) -> History {
  var history = History.new(start)
  extend(edit history, simulated)
  history
}

pub fn extend(edit history: History, simulated: (Site, Contents)) {
  var totals = Totals.new()
  totals.add(simulated.1)
  history.append(Segment { order: Order { site: history.end, number: 0 }, end: simulated.0 })
  history.add_totals(totals)
}

// Simulates an ion that's told which way to go.
pub fn walk_along(start: Site, path: [Direction]) -> (Site, Contents) {
  var ledger = Ledger.new(), site = start
  for direction in path {
    ledger.record(hops.leaving(site, direction))
    site = lattice.neighbor(site, direction)
  }

  (site, ledger.close())
}

// How long a hop from the site takes, straight from the barriers.
pub fn seconds_at(crystal: Material, temperature: Int, site: Site) -> F64 {
  kt = 8.617333262e-5 * F64(temperature)
  1.0 / Direction.all.sum(direction => 1e13 * (-crystal.barrier(site, direction) / kt).exp())
}

pub fn is_close(found: F64, expected: F64, share: F64) -> Bool {
  (found - expected).abs() <= share * expected.abs()
}
