// A segment is a short piece of the ion's wandering.
import ./lattice { Site }
import ./stays { Ticks }

// The generator has 2^62 distinct streams, and each of the 2^12 sites needs one for each segment.
pub const max_segments = 1 << 50

// A segment counts its hops in u32s.
pub type SegmentHops = Int where 1 <= it < 1 << 32

// Asks for one of a site's segments. Each site numbers its own, from 0.
pub data Order { site: Site, number: Size }

// Says which worker has a segment's contents, and in which slot of its shelf.
pub data Ticket { worker: u8, slot: Size }

pub data Segment { order: Order, end: Site, ticket: Ticket = Ticket { worker: 0, slot: 0 } }

// A worker's segments that have left the stockpile.
pub data Receipts { spliced: List<Segment> = [], discarded: List<Segment> = [] }

// All that's kept of a segment that was only scouted.
pub data Sighting { order: Order, end: Site }

// What a measured run also needs to know of a segment. It travels apart, because a larger Segment
// would slow down the runs that measure nothing.
pub data Reading { segment: Segment, laps: [i32; 3], ticks: Ticks }

// What a worker carries to the dispatcher and back. Its lists are used over and over.
pub data Tray {
  worker: u8 = 0,
  orders: List<Order> = [],        // to simulate
  scouts: List<Order> = [],        // to simulate, for their ends alone
  finished: List<Segment> = [],    // to deliver
  sightings: List<Sighting> = [],  // to deliver
  readings: List<Reading> = [],    // to deliver, one for each of `finished` if the run is measured
  receipts: Receipts = Receipts {},
}

pub fn Tray.load(self) -> Int { @orders.size + @scouts.size }

// Counts through the orders, and then the scouts.
pub fn Tray.order_at(self, i: Size) -> Order {
  if i < @orders.size { @orders[i] } else { @scouts[i - @orders.size] }
}

pub fn Tray.sight(edit self, i: Size, end: Site) {
  @sightings.push(Sighting { order: @order_at(i), end })
}

pub fn Tray.has_results(self) -> Bool { @finished.size + @sightings.size + @readings.size > 0 }

pub fn Tray.take_results(edit self, edit from: Tray) {
  move(edit from.finished, edit @finished)
  move(edit from.sightings, edit @sightings)
  move(edit from.readings, edit @readings)
}

// Receipts go with them.
pub fn Tray.take_orders(edit self, edit from: Tray) {
  move(edit from.orders, edit @orders)
  move(edit from.scouts, edit @scouts)
  @receipts.take_all(edit from.receipts)
}

pub spec fn Receipts.size(self) -> Int { @spliced.size + @discarded.size }

// How many more segments will be on the worker's shelf once it has dealt with this tray.
pub spec fn Tray.shelf_change(self) -> Int { @orders.size - @receipts.size() }

pub fn Receipts.take_all(edit self, edit from: Receipts) {
  move(edit from.spliced, edit @spliced)
  move(edit from.discarded, edit @discarded)
}

// Each list keeps its own memory.
fn move<T: Plain>(edit from: List<T>, edit to: List<T>) {
  to.extend(from)
  from.clear()
}

// Whether it has just the orders, scouts and receipts of `first`, followed by those of `second`.
pub spec fn Tray.has_orders_of(self, first: Tray, second: Tray) -> Bool {
  @orders == first.orders + second.orders
    and @scouts == first.scouts + second.scouts
    and @receipts.spliced == first.receipts.spliced + second.receipts.spliced
    and @receipts.discarded == first.receipts.discarded + second.receipts.discarded
}

pub spec fn Tray.has_same_orders(self, other: Tray) -> Bool { @has_orders_of(other, Tray {}) }

pub spec fn Tray.has_no_orders(self) -> Bool { @has_same_orders(Tray {}) }

// The same, for segments, sightings and readings.
pub spec fn Tray.has_results_of(self, first: Tray, second: Tray) -> Bool {
  @finished == first.finished + second.finished
    and @sightings == first.sightings + second.sightings
    and @readings == first.readings + second.readings
}

pub spec fn Tray.has_same_results(self, other: Tray) -> Bool { @has_results_of(other, Tray {}) }

// Whether its results are those of `asked`, and then a segment for each order and a sighting for
// each scout, from `first` up to `last` as `order_at` counts them.
pub spec fn Tray.has_answered(self, asked: Tray, first: Int, last: Int) -> Bool {
  split = asked.orders.size
  (segments, sightings) = (asked.finished.size, asked.sightings.size)
  0 <= first <= last <= split + asked.scouts.size
    and @worker == asked.worker
    and @finished.size == segments + min(last, split) - min(first, split)
    and @sightings.size == sightings + max(last, split) - max(first, split)
    and @finished[..segments] == asked.finished
    and @sightings[..sightings] == asked.sightings
    and (every i in segments..@finished.size {
      @finished[i].order == asked.orders[first + i - segments]
        and @finished[i].ticket.worker == @worker
    })
    and every i in sightings..@sightings.size {
      @sightings[i].order == asked.scouts[max(first - split, 0) + i - sightings]
    }
}
