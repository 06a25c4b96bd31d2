// Holds the contents of the segments that one worker has simulated, until it hears what became of
// them. Moving memory between cores is slow, so the splicer only handles tickets.
import ./cages { place_of }
import ./history { Totals }
import ./lattice { Site }
import ./ledger { Contents }
import ./segments { Order, Reading, Receipts, Segment, Ticket }
import ./stays { Stays }

pub data Parcel { segment: Segment, contents: Contents }

// Whether the contents are those of `length` hops, which lead from the order's site to `end`.
pub spec fn is_whole(order: Order, end: Site, contents: Contents, length: Int) -> Bool {
  contents.lead(place_of(order.site), place_of(end), length) and contents.hop_count() == length
}

pub spec fn Parcel.is_whole(self, length: Int) -> Bool {
  is_whole(@segment.order, @segment.end, @contents, length)
}

pub type Shelf {
  pub readonly totals: Totals = Totals.new(),  // of the segments that have been spliced
  pub readonly slots: List<Parcel?> = [],
  vacant: List<Size> = [],
  pub readonly counted: ProofOnly<List<Parcel>> = proof_only([]),
}
  // The totals have all that's in the parcels that were counted, and nothing else.
  claim every place, visits in @totals.by_place {
    visits == @counted.sum(parcel => parcel.contents.visits(place))
  }

  claim every axis, laps in @totals.laps {
    laps == @counted.sum(parcel => Int(parcel.contents.laps[axis]))
  }

  claim @totals.all_visits() == @counted.sum(parcel => parcel.contents.hop_count())

  // Each empty slot is listed once, so no parcel is put on top of another.
  claim every slot in @vacant { slot < @slots.size }
  claim every slot, held in @slots { @vacant.count_of(slot) == Int(held is none) }

pub fn Shelf.new() -> Shelf { Shelf {} }

pub spec fn Shelf.parcel_count(self) -> Int { @slots.size - @vacant.size }

// Whether it's `before` with that many more parcels, and has no more slots than those needed.
pub spec fn Shelf.has_grown(self, before: Shelf, parcels: Int) -> Bool {
  @parcel_count() == before.parcel_count() + parcels
    and @slots.size == max(before.slots.size, @parcel_count())
}

// Whether that's true of every segment that it holds, or has counted.
pub spec fn Shelf.has_whole_parcels(self, length: Int) -> Bool {
  (every held in @slots {
    if held is some(parcel) { parcel.is_whole(length) }
  }) and every parcel in @counted { parcel.is_whole(length) }
}

// How many times the segment's contents have been added to the totals.
pub spec fn Shelf.times_counted(self, segment: Segment) -> Int {
  @counted.count(parcel => parcel.segment == segment)
}

// Keeps the contents of an order's segment, and returns that segment with its ticket.
pub fn Shelf.put(
  edit self,
  worker: u8,
  order: Order,
  end: Site,
  take contents: Contents,
) -> Segment {
  claim result.order == order and result.end == end and result.ticket.worker == worker
  claim @slots.get(result.ticket.slot) is some(some(parcel))
    and parcel.segment == result
    and parcel.contents == contents
  claim every slot, held in old @slots { held is none or @slots.get(slot) == some(held) }
  claim @has_grown(old self, 1)
  claim every length: Int {
    if (old self).has_whole_parcels(length) and is_whole(order, end, contents, length) {
      @has_whole_parcels(length)
    }
  }

  slot = @vacant.pop() else @slots.size
  segment = Segment { order, end, ticket: Ticket { worker, slot } }
  if slot == @slots.size { @slots.push(none) }
  @slots[slot] = Parcel { segment, contents }
  segment
}

pub fn Shelf.reading_of(self, segment: Segment, stays: Stays) -> Reading {
  parcel = @slots[segment.ticket.slot] else panic("its segment is still here")
  Reading { segment, laps: parcel.contents.laps, ticks: stays.time_of(segment, parcel.contents) }
}

// Clears away the receipts' segments, and adds up those that were spliced.
pub fn Shelf.file(edit self, edit receipts: Receipts) {
  claim every segment: Segment {
    @times_counted(segment)
      == (old self).times_counted(segment) + (old receipts.spliced).count_of(segment)
  }

  claim receipts.spliced.is_empty() and receipts.discarded.is_empty()
  claim @parcel_count() == (old self).parcel_count() - (old receipts).size()
  claim @slots.size == old @slots.size
  claim every length: Int {
    if (old self).has_whole_parcels(length) { @has_whole_parcels(length) }
  }

  for segment in receipts.spliced { @count_in(segment) }
  for segment in receipts.discarded { @remove(segment) }
  receipts.spliced.clear()
  receipts.discarded.clear()
}

fn Shelf.count_in(edit self, segment: Segment) {
  claim (old @slots).get(segment.ticket.slot) is some(some(parcel))
    and parcel.segment == segment
    and @counted == old @counted + [parcel]

  claim @parcel_count() == (old self).parcel_count() - 1 and @slots.size == old @slots.size
  claim every length: Int {
    if (old self).has_whole_parcels(length) { @has_whole_parcels(length) }
  }

  parcel = @remove(segment)
  @totals.add(parcel.contents)
  @counted = proof_only(@counted + [parcel])
}

fn Shelf.remove(edit self, segment: Segment) -> ignorable Parcel {
  claim result.segment == segment
  claim (old @slots).get(segment.ticket.slot) == some(some(result))
  claim @slots == (old @slots).with_item_at(segment.ticket.slot, none)
  claim @parcel_count() == (old self).parcel_count() - 1

  parcel = @slots[segment.ticket.slot].take() else panic("a ticket is used only once")
  if parcel.segment != segment { panic("a ticket is for just one segment") }
  @vacant.push(segment.ticket.slot)
  parcel
}
