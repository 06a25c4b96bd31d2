// A segment is a short piece of the ion's wandering, and a walker simulates one.
import random
import ./hops { Hop, HopTable, hop_limit }
import ./lattice { Site, site_count }

// The generator has 2^62 distinct streams, and each of the 2^12 sites needs one for each segment.
pub const max_segments = 1 << 50

// A segment counts its hops in u32s.
pub type SegmentHops = Int where 1 <= it < 1 << 32

// Asks for one of a site's segments. Each site numbers its own, from 0.
pub data Order { site: Site, number: Size }

pub data Tally { hop: Hop, count: u32 }

// `tallies` says how often each hop was made, so a segment's size doesn't grow with its length.
pub data Segment { order: Order, end: Site, tallies: List<Tally> }

// One worker's scratch space. Between segments, all of its counts are zero.
pub type Walker { seed: Int, length: SegmentHops, counts: List<u32> = List.filled(hop_limit, 0) }
  where counts.size == hop_limit

pub fn Walker.new(seed: Int, length: SegmentHops) -> Walker { Walker { seed, length } }

// The segment depends only on the seed and the order, and not on who simulates it, or when.
pub fn Walker.simulate(edit self, hop_table: HopTable, order: Order) -> Segment {
  require order.number < max_segments
  claim result.order == order

  // Stream 0 makes the material.
  var rng = random.stream(@seed, 1 + order.number * site_count + order.site)
  var last = hops.arriving(order.site, :east), made = List<Hop>()
  for _ in 0..@length {
    last = hop_table.next(last, u32(rng.next() >> 32))
    if @counts[last] == 0 { made.push(last) }
    @counts[last] += 1
  }

  tallies = made.map(hop => Tally { hop, count: replace(edit @counts[hop], 0) })
  Segment { order, end: hops.destination(last), tallies }
}
