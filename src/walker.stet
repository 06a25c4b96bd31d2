// Simulates segments. Each depends only on the seed and its order, and not on who simulates it,
// when or by what method.
import random
import ./cages
import ./hops { HopTable }
import ./lattice { site_count }
import ./ledger { Ledger }
import ./pack { Pack }
import ./plan { Method }
import ./segments { Order, Segment, SegmentHops, Sighting, Tray, max_segments }
import ./sketch { Sketch }
import ./streams { lane_count }

// One worker's scratch space, which is made when it's first needed.
pub type Walker { seed: Int, length: SegmentHops, ledgers: List<Ledger> = [], pack: Box<Pack>? }

pub fn Walker.new(seed: Int, length: SegmentHops) -> Walker { Walker { seed, length, pack: none } }

// Stream 0 makes the material.
fn stream_of(seed: Int, order: Order) -> random.Rng {
  require order.number < max_segments

  random.stream(seed, 1 + order.number * site_count + order.site)
}

pub fn Walker.fill_orders(edit self, hop_table: HopTable, method: Method, edit tray: Tray) {
  if method is :in_packs(sketch) and tray.load() > 1 {
    for first in 0..tray.load() by lane_count { @fill_pack(hop_table, sketch, first, edit tray) }
  } else {
    for order in tray.orders { tray.finished.push(@simulate(hop_table, order)) }
    for order in tray.scouts {
      tray.sightings.push(Sighting { order, end: @simulate(hop_table, order).end })
    }
  }

  tray.orders.clear()
  tray.scouts.clear()
}

// Goes hop by hop.
pub fn Walker.simulate(edit self, hop_table: HopTable, order: Order) -> Segment {
  claim result.order == order

  if @ledgers.is_empty() { @ledgers.push(Ledger.new()) }
  edit ledger = @ledgers[0]
  var rng = stream_of(@seed, order), last = hops.arriving(cages.place_of(order.site))
  for _ in 0..@length {
    last = hop_table.next(last, u32(rng.next() >> 32))
    ledger.record(last)
  }

  (tallies, laps) = ledger.close()
  Segment { order, end: cages.site_at(hops.destination(last)), laps, tallies }
}

// Simulates as many as a pack holds of the tray's orders and then its scouts, from `first` on.
fn Walker.fill_pack(edit self, hop_table: HopTable, sketch: Sketch, first: Size, edit tray: Tray) {
  if @pack is none {
    @pack = Box.of(Pack.new())
    @ledgers = List.filled(lane_count, Ledger.new())
  }

  edit pack = @pack else panic("it was just made")
  count = min(tray.load() - first, lane_count)
  kept = (tray.orders.size - first).clamp(0, count)
  for lane in 0..count {
    order = tray.order_at(first + lane)
    pack.start(lane, cages.place_of(order.site), stream_of(@seed, order))
  }

  pack.walk(hop_table, sketch, @length, u16((1 << count) - 1), u16((1 << kept) - 1), edit @ledgers)
  for lane in 0..count {
    (order, end) = (tray.order_at(first + lane), cages.site_at(pack.place(lane)))
    if lane < kept {
      (tallies, laps) = @ledgers[lane].close()
      tray.finished.push(Segment { order, end, laps, tallies })
    } else {
      @ledgers[lane].forget_exits()
      tray.sightings.push(Sighting { order, end })
    }
  }
}
