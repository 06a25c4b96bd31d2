// The plain version, which other tests compare with. It has no splicer, scheduler or stockpile, and
// simulates each segment when the history needs it.
import ./history { History, Visits }
import ./hops { HopTable }
import ./lattice { Direction, Site }
import ./ledger { Ledger }
import ./segments { Order, Segment }
import ./walker { Walker }

pub fn segments_from(
  start: Site,
  count: Int,
  take walker: Walker,
  hop_table: HopTable,
) -> List<Segment> {
  var chain = List<Segment>(), uses = Map<Int, Int>()
  for _ in 0..count {
    site = chain.last()?.end else start
    chain.push(walker.simulate(hop_table, Order { site, number: uses.get(site) else 0 }))
    uses.increment(site)
  }

  chain
}

pub fn history_from(start: Site, count: Int, take walker: Walker, hop_table: HopTable) -> History {
  history_of(segments_from(start, count, walker, hop_table))
}

pub fn history_of(chain: [Segment]) -> History {
  var history = History.new(chain[0].order.site), visits = Visits.new()
  for segment in chain {
    history.append(segment)
    visits.add(segment.tallies)
  }

  history.add_visits(visits)
  history
}

// Makes the segment of an ion that's told which way to go.
pub fn segment_along(start: Site, path: [Direction]) -> Segment {
  var ledger = Ledger.new(), site = start
  for direction in path {
    ledger.record(hops.leaving(site, direction))
    site = lattice.neighbor(site, direction)
  }

  (tallies, laps) = ledger.close()
  Segment { order: Order { site: start, number: 0 }, end: site, laps, tallies }
}
