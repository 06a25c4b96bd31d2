// Simulates segments. Each depends only on the seed and its order, and not on who simulates it,
// when or by what method.
import random
import ./cages
import ./hops { HopTable }
import ./lattice { Site, site_count }
import ./ledger { Contents, Ledger }
import ./pack { Pack }
import ./plan { Method }
import ./segments { Order, Segment, SegmentHops, Ticket, Tray, max_segments }
import ./shelf { Shelf }
import ./sketch { Sketch }
import ./streams { lane_count }

// Each worker has one. Its scratch space is made when it's first needed.
pub type Walker {
  seed: Int,
  length: SegmentHops,
  pub readonly shelf: Shelf = Shelf.new(),
  ledgers: List<Ledger> = [],
  pack: Box<Pack>? = none,
}

pub fn Walker.new(seed: Int, length: SegmentHops) -> Walker { Walker { seed, length } }

// Stream 0 makes the material.
fn stream_of(seed: Int, order: Order) -> random.Rng {
  require order.number < max_segments

  random.stream(seed, 1 + order.number * site_count + order.site)
}

// Files the tray's receipts, and turns its orders and scouts into segments and sightings.
pub fn Walker.work_on(edit self, hop_table: HopTable, method: Method, edit tray: Tray) {
  for slot in tray.receipts.spliced { @shelf.count_in(slot) }
  for slot in tray.receipts.discarded { @shelf.remove(slot) }
  tray.receipts.spliced.clear()
  tray.receipts.discarded.clear()

  if method is :in_packs(sketch) and tray.load() > 1 {
    for first in 0..tray.load() by lane_count { @fill_pack(hop_table, sketch, first, edit tray) }
  } else {
    for i in 0..tray.load() {
      (end, contents) = @simulate(hop_table, tray.order_at(i), method)
      if i < tray.orders.size { @finish(i, end, contents, edit tray) } else { tray.sight(i, end) }
    }
  }

  tray.orders.clear()
  tray.scouts.clear()
}

fn Walker.finish(edit self, i: Size, end: Site, take contents: Contents, edit tray: Tray) {
  ticket = Ticket { worker: tray.worker, slot: @shelf.put(contents) }
  tray.finished.push(Segment { order: tray.orders[i], end, ticket })
}

// Returns one segment's end and its contents.
pub fn Walker.simulate(
  edit self,
  hop_table: HopTable,
  order: Order,
  method: Method = :hop_by_hop,
) -> (Site, Contents) {
  if @ledgers.is_empty() { @ledgers.push(Ledger.new()) }
  start = cages.place_of(order.site)
  var rng = stream_of(@seed, order)
  end = match method {
    :hop_by_hop | :in_packs(_) => @ledgers[0].walk(hop_table, start, edit rng, @length)
    :by_relay(relay) => relay.walk(hop_table, start, edit rng, edit @ledgers[0])
  }

  (cages.site_at(end), @ledgers[0].close())
}

// Simulates as many as a pack holds of the tray's orders and then its scouts, from `first` on.
fn Walker.fill_pack(edit self, hop_table: HopTable, sketch: Sketch, first: Size, edit tray: Tray) {
  if @pack is none {
    @pack = Box.of(Pack.new())
    @ledgers = List.filled(lane_count, Ledger.new())
  }

  edit pack = @pack else panic("it was just made")
  count = min(tray.load() - first, lane_count)
  kept = (tray.orders.size - first).clamp(0, count)
  for lane in 0..count {
    order = tray.order_at(first + lane)
    pack.start(lane, cages.place_of(order.site), stream_of(@seed, order))
  }

  pack.walk(hop_table, sketch, @length, u16((1 << count) - 1), u16((1 << kept) - 1), edit @ledgers)
  places = pack.places
  for lane in 0..count {
    end = cages.site_at(places[lane])
    if lane < kept {
      @finish(first + lane, end, @ledgers[lane].close(), edit tray)
    } else {
      @ledgers[lane].forget_exits()
      tray.sight(first + lane, end)
    }
  }
}
