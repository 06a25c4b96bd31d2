// Simulates segments. In one material, each depends only on the luck and its order, and not on who
// simulates it, when or by what method.
import random
import ./cages { Place }
import ./hops { HopTable }
import ./lattice { Site, site_count }
import ./ledger { Contents, Ledger }
import ./pack { Pack }
import ./plan { Method, PreparedMethod }
import ./segments { Order, Segment, SegmentHops, Tray, max_segments }
import ./shelf { Shelf, is_whole }
import ./sketch { Sketch }
import ./stays { Stays }
import ./streams { lane_count }
import ./swarm { Member, Swarm, swarm_size }

// How many segments were walked by each Method. A tray that doesn't suit its method goes hop by
// hop.
pub type Walks = [Size; Method.all.size]
pub const no_walks: Walks = [0; Method.all.size]

// Each worker has one. Its scratch space is made when it's first needed.
pub type Walker {
  pub readonly luck: Int,
  pub readonly length: SegmentHops,
  pub readonly stays: Stays?,  // if the run is measured
  pub readonly shelf: Shelf = Shelf.new(),
  pub readonly walks: Walks = no_walks,
  ledgers: List<Ledger> = [],
  pack: Box<Pack>? = none,
}
  // By any method, a segment has `length` hops, and they lead from its order's site to its end.
  claim @shelf.has_whole_parcels(@length)
  claim every method { @length == old @length }

  // Nothing is carried over from one segment to the next.
  claim every ledger in @ledgers { ledger.is_blank() }

pub fn Walker.new(luck: Int, length: SegmentHops, take stays: Stays? = none) -> Walker {
  Walker { luck, length, stays }
}

// A pack needs a ledger for each lane, and the other methods need just one. Each takes 17 KB, so a
// walker only makes as many as it needs. They're blank between segments, so replacing loses
// nothing.
inline fn Walker.make_ledgers(edit self, count: Size) {
  if @ledgers.size < count { @ledgers = List.filled(count, Ledger.new()) }
}

fn stream_of(luck: Int, order: Order) -> random.Rng { random.stream(luck, stream_number(order)) }

fn stream_number(order: Order) -> Int {
  require order.number < max_segments

  1 + order.number * site_count + order.site
}

// No two orders share a stream, or the history would repeat a segment under another number. Stream
// 0 makes the material, and the generator has 2^62 others before they come round.
claim every a: Order, b: Order {
  if a != b and a.number < max_segments and b.number < max_segments {
    stream_number(a) != stream_number(b) and 0 < stream_number(a) <= 1 << 62
  }
}

// Files the tray's receipts, and turns its orders and scouts into segments and sightings.
pub fn Walker.work_on(edit self, hop_table: HopTable, method: PreparedMethod, edit tray: Tray) {
  // Each order becomes one segment that carries it, and each scout one sighting.
  claim tray.has_answered(old tray, 0, (old tray).load()) and tray.has_no_orders()
  claim every segment: Segment {
    @shelf.times_counted(segment)
      == (old @shelf).times_counted(segment) + (old tray.receipts.spliced).count_of(segment)
  }

  claim @shelf.has_grown(old @shelf, (old tray).shelf_change())

  // In a measured run, each new segment comes with one reading.
  claim tray.readings.size
    == old tray.readings.size + if @stays is none { 0 } else { old tray.orders.size }
  claim every i in old tray.readings.size..tray.readings.size {
    tray.readings[i].segment == tray.finished[old tray.finished.size + i - old tray.readings.size]
  }

  @shelf.file(edit tray.receipts)
  first = tray.finished.size
  @answer(hop_table, method, edit tray)
  tray.orders.clear()
  tray.scouts.clear()
  if @stays is some(stays) {
    for segment in tray.finished[first..] { tray.readings.push(@shelf.reading_of(segment, stays)) }
  }
}

fn Walker.answer(edit self, hop_table: HopTable, method: PreparedMethod, edit tray: Tray) {
  claim tray.has_answered(old tray, 0, tray.load())
  claim @shelf.has_grown(old @shelf, tray.finished.size - old tray.finished.size)

  match method {
    :in_packs(sketch) if tray.load() > 1 => for first in 0..tray.load() by lane_count {
      @fill_pack(hop_table, sketch, first, edit tray)
    }
    :in_swarms => for first in 0..tray.load() by swarm_size {
      @fill_swarm(hop_table, first, edit tray)
    }
    else => for i in 0..tray.load() {
      (end, contents) = @simulate(hop_table, tray.order_at(i), method)
      finish(i, end, contents, edit @shelf, edit tray)
    }
  }
}

fn finish(i: Size, end: Site, take contents: Contents, edit shelf: Shelf, edit tray: Tray) {
  claim tray.has_answered(old tray, i, i + 1)
  claim shelf.has_grown(old shelf, tray.finished.size - old tray.finished.size)

  claim every length: Int {
    is_fit = i >= tray.orders.size or is_whole(tray.orders[i], end, contents, length)
    if (old shelf).has_whole_parcels(length) and is_fit { shelf.has_whole_parcels(length) }
  }

  if i >= tray.orders.size { return tray.sight(i, end) }
  tray.finished.push(shelf.put(tray.worker, tray.orders[i], end, contents))
}

// Returns one segment's end and its contents.
pub fn Walker.simulate(
  edit self,
  hop_table: HopTable,
  order: Order,
  method: PreparedMethod = :hop_by_hop,
) -> (Site, Contents) {
  require if method is :by_relay(relay) { relay.length == @length }
  claim is_whole(order, result.0, result.1, @length)

  @make_ledgers(1)
  start = cages.place_of(order.site)
  var rng = stream_of(@luck, order)
  prove @ledgers[0].leads(start, start)
  end = match method {
    :hop_by_hop | :in_packs(_) | :in_swarms => @ledgers[0].walk(hop_table, start, edit rng, @length)
    :by_relay(relay) => relay.walk(hop_table, start, edit rng, edit @ledgers[0])
  }

  @walks[Int(if method is :by_relay(_) { Method.relays } else { :single })] += 1
  (cages.site_at(end), @ledgers[0].close())
}

// Simulates as many as a pack holds of the tray's orders and then its scouts, from `first` on.
fn Walker.fill_pack(edit self, hop_table: HopTable, sketch: Sketch, first: Size, edit tray: Tray) {
  require first < tray.load()
  claim tray.has_answered(old tray, first, min(first + lane_count, tray.load()))
  claim @shelf.has_grown(old @shelf, tray.finished.size - old tray.finished.size)

  @make_ledgers(lane_count)
  if @pack is none { @pack = Box.of(Pack.new()) }
  edit pack = @pack else panic("it was just made")
  count = min(tray.load() - first, lane_count)
  kept = (tray.orders.size - first).clamp(0, count)
  for lane in 0..count {
    invariant every k in 0..lane {
      pack.places[k] == cages.place_of(tray.order_at(first + k).site)
    }

    order = tray.order_at(first + lane)
    pack.start(lane, cages.place_of(order.site), stream_of(@luck, order))
  }

  pack.walk(hop_table, sketch, @length, first_lanes(count), first_lanes(kept), edit @ledgers)
  places = pack.places
  @walks[Int(Method.packs)] += count
  for lane in 0..count {
    invariant tray.has_answered(old tray, first, first + lane)
    invariant @shelf.has_whole_parcels(@length) and @ledgers.size == lane_count
    invariant every k, ledger in @ledgers {
      if k < lane or k >= count {
        ledger.is_blank()
      } else if k < kept {
        ledger.leads(cages.place_of((old tray).orders[first + k].site), places[k])
          and ledger.path.size == @length
      } else {
        ledger.has_no_visits()
      }
    }

    end = cages.site_at(places[lane])
    if lane < kept {
      finish(first + lane, end, @ledgers[lane].close(), edit @shelf, edit tray)
    } else {
      @ledgers[lane].forget_exits()
      tray.sight(first + lane, end)
    }
  }
}

fn first_lanes(count: Int) -> u16 {
  require 0 <= count <= lane_count
  claim every lane in 0..lane_count { has_bit(result, lane) == (lane < count) }

  u16((1 << count) - 1)
}

// Fewer segments than this are quicker hop by hop.
const smallest_swarm = 3

// Like `fill_pack`, for an ion that seldom leaves its cage. One swarm usually suits every order.
fn Walker.fill_swarm(edit self, hop_table: HopTable, first: Size, edit tray: Tray) {
  require first < tray.load()
  claim tray.has_answered(old tray, first, min(first + swarm_size, tray.load()))
  claim @shelf.has_grown(old @shelf, tray.finished.size - old tray.finished.size)

  @make_ledgers(1)
  count = min(tray.load() - first, swarm_size)
  var starts = [0; swarm_size], generators = [streams.unset; 2], swarms = List<Swarm>()
  for member in 0..count {
    order = tray.order_at(first + member)
    starts[member] = cages.place_of(order.site)
    streams.set(edit generators[member / lane_count], member % lane_count, stream_of(@luck, order))
  }

  for member, start in starts[..count] {
    invariant tray.has_answered(old tray, first, first + member)
    invariant every walked in swarms { has_walked(walked, starts[..count], @length / 2) }

    if not swarms.any(other => swarm.suits(other.home, start))
        and starts[member..count].count(place => swarm.suits(start, place)) >= smallest_swarm {
      swarms.push(walked_swarm(hop_table, start, starts[..count], generators, @length / 2))
    }

    (end, contents) = match swarms.first_where(other => swarm.suits(other.home, start)) {
      some(found) if not found.has_escaped(member) =>
        @sum_up(hop_table, found, member, proof_only(start))
      else => @simulate(hop_table, tray.order_at(first + member))
    }

    finish(first + member, end, contents, edit @shelf, edit tray)
  }
}

// Whether each member that suits the swarm has made that many pairs of hops from its start.
spec fn has_walked(walked: Swarm, starts: [Int], pairs: Int) -> Bool {
  starts.size <= swarm_size and every member, start in starts {
    if 0 <= start < site_count and swarm.suits(walked.home, start) {
      walked.leads(member, start) and walked.path(member).size == 2 * pairs
    }
  }
}

fn walked_swarm(
  hop_table: HopTable,
  home: Place,
  starts: [Int],
  generators: [streams.Streams; 2],
  pairs: Size,
) -> Swarm {
  require starts.size <= swarm_size
  claim has_walked(result, starts, pairs)

  var walking = Swarm.new(hop_table, home, generators)
  for member, start in starts {
    invariant walking.home == home and walking.has_no_visits()
    invariant every k in 0..member {
      if 0 <= starts[k] < site_count and swarm.suits(home, starts[k]) {
        walking.place(k) == starts[k]
      }
    }

    if swarm.suits(home, start) { walking.move(member, start) }
  }

  walking.walk(pairs)
  walking
}

// A swarm hops in pairs, so a segment of odd length has one hop left.
fn Walker.sum_up(
  edit self,
  hop_table: HopTable,
  walked: Swarm,
  member: Member,
  start: ProofOnly<Place>,
) -> (Site, Contents) {
  proved require walked.leads(member, start) and walked.path(member).size == @length / 2 * 2
  claim result.1.lead(start, cages.place_of(result.0), @length) and result.1.hop_count() == @length

  @walks[Int(Method.swarms)] += 1
  edit ledger = @ledgers[0]
  var end = walked.place(member), rng = walked.stream(member)
  prove ledger.leads(start, start)
  ledger.record_path(cages.cage_of(end), walked.visits_of(member), proof_only(walked.path(member)))
  end = ledger.walk(hop_table, end, edit rng, @length % 2)
  (cages.site_at(end), ledger.close())
}
