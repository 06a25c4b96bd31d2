// Joins up the claims about the dispatcher, the mail and a worker. The program doesn't run this.
//
// A Circuit is all that one worker's tickets pass through. Its steps are the calls that
// workers.stet makes, each of which holds a lock or belongs to one thread. They may come in any
// order here, so its claims hold however the threads are timed, with or without a foreman.
import ./dispatcher { Dispatcher }
import ./gauge { Gauge }
import ./hops { HopTable }
import ./lattice { Site }
import ./mail { Mailbox }
import ./plan { PreparedMethod }
import ./scheduler { Crew }
import ./segments { Segment, SegmentHops, Tray }
import ./stays { Stays }
import ./walker { Walker }

pub type Circuit {
  worker: u8,
  dispatcher: Dispatcher,
  spare: Tray,  // the foreman's, while it trades for this worker
  mailbox: Mailbox,
  tray: Tray,
  walker: Walker,
}
  claim @tray.worker == @worker and @spare.worker == @worker

  // Each receipt for one of its spliced segments is on its way, or has been counted.
  claim every segment: Segment {
    @walker.shelf.times_counted(segment) + @receipts_on_the_way(segment)
      == if segment.ticket.worker == @worker { @dispatcher.times_receipted(segment) } else { 0 }
  }

  // The shelf never outgrows the stockpile, and won't when the orders on their way arrive.
  claim @walker.shelf.slots.size <= @dispatcher.splicer.capacity + 1
  claim @parcels_after(1) <= @dispatcher.splicer.capacity + 1
  claim @parcels_after(2) <= @dispatcher.splicer.capacity + 1
  claim @parcels_after(3) <= @dispatcher.splicer.capacity + 1
  claim @parcels_after(3) == @dispatcher.uncleared(@worker)

// How many parcels the shelf will have once the worker has dealt with that many trays.
spec fn Circuit.parcels_after(self, trays: Int) -> Int {
  @walker.shelf.parcel_count()
    + (if trays >= 1 { @tray.shelf_change() } else { 0 })
    + (if trays >= 2 { @mailbox.contents.shelf_change() } else { 0 })
    + if trays >= 3 { @spare.shelf_change() } else { 0 }
}

spec fn Circuit.receipts_on_the_way(self, segment: Segment) -> Int {
  @spare.receipts.spliced.count_of(segment)
    + @mailbox.contents.receipts.spliced.count_of(segment)
    + @tray.receipts.spliced.count_of(segment)
}

pub fn Circuit.new(
  worker: u8,
  start: Site,
  goal: Size,
  capacity: Size,
  crew: Crew,
  luck: Int,
  length: SegmentHops,
  take gauge: Gauge? = none,
  take stays: Stays? = none,
) -> Circuit {
  Circuit {
    worker,
    dispatcher: Dispatcher.new(start, goal, capacity, crew, gauge),
    spare: Tray { worker },
    mailbox: Mailbox.new(),
    tray: Tray { worker },
    walker: Walker.new(luck, length, stays),
  }
}

pub fn Circuit.work(edit self, hop_table: HopTable, method: PreparedMethod) {
  @walker.work_on(hop_table, method, edit @tray)
}

pub fn Circuit.exchange(edit self) { _ = @mailbox.exchange(@worker, edit @tray) }

pub fn Circuit.collect(edit self, wants_bell: Bool) {
  _ = @mailbox.collect(@worker, edit @spare, wants_bell)
}

pub fn Circuit.trade_by_foreman(edit self) { _ = @dispatcher.trade(edit @spare) }

pub fn Circuit.forget_rows(edit self) { @dispatcher.forget_rows() }

pub fn Circuit.post(edit self) { _ = @mailbox.post(@worker, edit @spare) }

pub fn Circuit.close(edit self) { @mailbox.close(@worker) }

// A helper only trades for itself once its mailbox has told it to stop, and so is empty for good.
pub fn Circuit.trade(edit self, is_busy: Bool) {
  proved require @has_no_mail()

  _ = @dispatcher.trade(edit @tray, is_busy)
}

pub spec fn Circuit.has_no_mail(self) -> Bool {
  @spare.has_no_orders() and @mailbox.contents.has_no_orders()
}

// The other workers may bring anything at all.
pub fn Circuit.trade_for_another(edit self, take other: Tray, is_busy: Bool) {
  proved require other.worker != @worker

  _ = @dispatcher.trade(edit other, is_busy)
}

// A worker's last trade. Nothing is spliced once the history is complete, so this is what it hands
// in: each of its segments that the history used, once, and no other.
pub fn Circuit.finish(edit self, hop_table: HopTable, method: PreparedMethod) {
  proved require @has_no_mail()
  claim every segment: Segment {
    is_used = segment.ticket.worker == @worker and @dispatcher.splicer.spliced.has(segment)
    @walker.shelf.times_counted(segment) == Int(is_used)
  }

  claim @walker.shelf.totals.all_visits() == @walker.length * @walker.shelf.counted.size

  _ = @dispatcher.trade(edit @tray)
  @walker.work_on(hop_table, method, edit @tray)
}
