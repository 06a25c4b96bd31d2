// A segment is a short piece of the ion's wandering, and a walker simulates one.
import random
import ./cages
import ./hops { HopTable }
import ./lattice { Site, site_count }
import ./ledger { Laps, Ledger, Tally }

// The generator has 2^62 distinct streams, and each of the 2^12 sites needs one for each segment.
pub const max_segments = 1 << 50

// A segment counts its hops in u32s.
pub type SegmentHops = Int where 1 <= it < 1 << 32

// Asks for one of a site's segments. Each site numbers its own, from 0.
pub data Order { site: Site, number: Size }

// It keeps totals and not hops, so its size hardly grows with its length.
pub data Segment { order: Order, end: Site, laps: Laps = [0; 3], tallies: List<Tally> = [] }

// All that's kept of a segment that was only scouted.
pub data Sighting { order: Order, end: Site }

// What a worker carries to the dispatcher and back. Its lists are used over and over.
pub data Tray {
  orders: List<Order> = [],        // to simulate
  scouts: List<Order> = [],        // to simulate, for their ends alone
  finished: List<Segment> = [],    // to deliver
  sightings: List<Sighting> = [],  // to deliver
  spliced: List<Segment> = [],     // to add up the visits of
}

pub fn Tray.load(self) -> Int { @orders.size + @scouts.size }

// One worker's scratch space.
pub type Walker { seed: Int, length: SegmentHops, ledger: Box<Ledger> = Box.of(Ledger.new()) }

pub fn Walker.new(seed: Int, length: SegmentHops) -> Walker { Walker { seed, length } }

pub fn Walker.fill_orders(edit self, hop_table: HopTable, edit tray: Tray) {
  for order in tray.orders { tray.finished.push(@simulate(hop_table, order)) }
  for order in tray.scouts {
    tray.sightings.push(Sighting { order, end: @simulate(hop_table, order).end })
  }

  tray.orders.clear()
  tray.scouts.clear()
}

// The segment depends only on the seed and the order, and not on who simulates it, or when.
pub fn Walker.simulate(edit self, hop_table: HopTable, order: Order) -> Segment {
  require order.number < max_segments
  claim result.order == order

  // Stream 0 makes the material.
  var rng = random.stream(@seed, 1 + order.number * site_count + order.site)
  var last = hops.arriving(cages.place_of(order.site))
  for _ in 0..@length {
    last = hop_table.next(last, u32(rng.next() >> 32))
    @ledger.record(last)
  }

  (tallies, laps) = @ledger.close()
  Segment { order, end: cages.site_at(hops.destination(last)), laps, tallies }
}
