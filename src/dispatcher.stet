// Decides all that happens when a worker comes back: what's spliced, and what the worker does next.
import ./gauge { Gauge, Point }
import ./history { History, Totals }
import ./lattice { Site }
import ./scheduler { Crew, Scheduler }
import ./segments { Order, Receipts, Segment, Tray }
import ./splicer { Splicer }

pub type Assignment = simulate | wait | stop

pub type Dispatcher {
  pub readonly goal: Size,  // how many segments to splice, unless the gauge runs out of time
  pub readonly crew: Crew,
  pub readonly history: History,
  pub readonly splicer: Splicer,
  pub readonly gauge: Gauge?,  // if the run is measured
  pub readonly ordered: Size = 0,
  pub readonly scouting: Size = 0,  // how many scouts are with workers
  pub readonly discarded: Size = 0,
  pub readonly fullest: Int = 0,  // the most that the stockpile has held
  scheduler: Scheduler,
  receipts: List<Receipts>,  // for each worker to collect
  shares: List<Size>,        // how many of the splicer's orders went to each worker
}
  claim @history.start == @splicer.start and @history.end == @splicer.current
  claim @history.segment_count == @splicer.spliced.size <= @goal
  claim @fullest <= @splicer.capacity == @scheduler.capacity
  claim @splicer.stockpiled() + @scouting <= @splicer.capacity

  // Every segment that was ordered is accounted for.
  claim @ordered == @history.segment_count + @splicer.held + @scouting + @discarded

  claim @shares.size == @receipts.size and @shares.sum() == @splicer.held

  claim every method {
    @splicer.start == old @splicer.start and @splicer.capacity == old @splicer.capacity
  }

  claim every pub method except [add_totals] { @history.totals == old @history.totals }

  // The gauge counts each spliced segment once, in order, and no other.
  claim if @gauge is some(gauge) {
    gauge.has_counted(@splicer.spliced)
      and gauge.start == @history.start
      and gauge.now.site == @history.end
      and gauge.goal == @goal
  }

  claim every method { (@gauge is none) == (old @gauge is none) }

  // A receipt waits for the worker that has its segment.
  claim every worker, receipts in @receipts {
    every segment in receipts.spliced { segment.ticket.worker == worker }
  }

pub fn Dispatcher.new(
  start: Site,
  goal: Size,
  capacity: Size,
  crew: Crew,
  take gauge: Gauge? = none,
) -> Dispatcher {
  require if gauge is some(fresh) {
    fresh.start == start and fresh.goal == goal and fresh.now == Point { site: start }
  }

  claim result.history.totals == Totals.new()
  claim result.splicer.start == start and result.splicer.capacity == capacity

  Dispatcher {
    goal,
    crew,
    history: History.new(start),
    splicer: Splicer.new(start, capacity),
    gauge,
    scheduler: Scheduler.new(start, goal, capacity, crew),
    receipts: List.filled(crew.workers, Receipts {}),
    shares: List.filled(crew.workers, 0),
  }
}

pub fn Dispatcher.is_done(self) -> Bool {
  // Only a deadline that the spliced segments' time has reached can end the history early.
  claim if @gauge is some(gauge) and gauge.deadline is some(deadline) {
    result
      == (@splicer.spliced.size == @goal
        or gauge.clock_after(@splicer.spliced.size) >= deadline.time)
  } else {
    result == (@splicer.spliced.size == @goal)
  }

  @history.segment_count == @goal or (@gauge is some(gauge) and gauge.is_out_of_time())
}

// How many times the segment has been spliced, less its receipts that haven't been collected.
pub spec fn Dispatcher.times_receipted(self, segment: Segment) -> Int {
  worker = segment.ticket.worker
  waiting = if worker < @receipts.size { @receipts[worker].spliced.count_of(segment) } else { 0 }
  @splicer.spliced.count_of(segment) - waiting
}

// How many orders the worker has been given, less the receipts that it has collected.
pub spec fn Dispatcher.uncleared(self, worker: u8) -> Int {
  if worker < @receipts.size { @shares[worker] + @receipts[worker].size() } else { 0 }
}

// Whether its books have changed by just what has been put on the tray.
pub spec fn Dispatcher.has_booked(self, tray: Tray, before: Dispatcher, brought: Tray) -> Bool {
  tray.worker == brought.worker
    and @splicer.capacity == before.splicer.capacity
    and (every segment: Segment {
      added = tray.receipts.spliced.count_of(segment) - brought.receipts.spliced.count_of(segment)
      @times_receipted(segment) == before.times_receipted(segment) + added
        and (added == 0 or segment.ticket.worker == tray.worker)
    })
    and every worker: u8 {
      added = if worker == tray.worker { tray.shelf_change() - brought.shelf_change() } else { 0 }
      @uncleared(worker) == before.uncleared(worker) + added
    }
}

pub spec fn Dispatcher.has_no_receipts_for(self, worker: u8) -> Bool {
  worker < @receipts.size and @receipts[worker].size() == 0
}

// What became of the segments that were simulated.
pub data Work {
  workers: Int,
  simulated: Size,
  discarded: Size,
  left_over: Size,
  running: Int,  // still with workers. Only tests read it, to see that a run leaves none.
  fullest: Int,
  capacity: Size,
}

pub fn Dispatcher.work(self) -> Work {
  Work {
    workers: @crew.workers,
    simulated: @ordered,
    discarded: @discarded,
    left_over: @splicer.held,
    running: @splicer.awaited() + @scouting,
    fullest: @fullest,
    capacity: @splicer.capacity,
  }
}

pub fn Dispatcher.add_totals(edit self, totals: Totals) {
  claim @history.totals.is_sum_of(old @history.totals, totals)

  @history.add_totals(totals)
}

// Call this once the trace has been given the gauge's rows.
pub fn Dispatcher.forget_rows(edit self) {
  if edit @gauge is some(gauge) { gauge.forget_rows() }
}

// Takes a worker's finished segments, and gives it its receipts and its next orders.
// One that `is_busy` only gets the segment that the history needs.
//
// This has to be one step. The ion only moves when a segment comes in, so the worker that brought
// it is always free for the new site, however busy the others are.
pub fn Dispatcher.trade(edit self, edit tray: Tray, is_busy: Bool = false) -> Assignment {
  require tray.load() == 0
  claim (result is :stop) == @is_done()
  claim if (old self).is_done() { @splicer.spliced == old @splicer.spliced }
  claim (result is :simulate) == (tray.load() > 0)
  claim @ordered == old @ordered + tray.load()

  // The report's "most stockpiled" is the most that any trade has left there, scouts included.
  claim @is_done() or @fullest == max(old @fullest, @splicer.stockpiled() + @scouting)

  // The segment that the history needs is always with a worker: this one, unless another has it.
  claim @is_done() or @splicer.awaits(@splicer.next_needed())
  claim @is_done()
    or tray.orders.first() == @splicer.next_needed()
    or (old @splicer).awaits(@splicer.next_needed())

  // The tray gets a receipt for each of its worker's segments that was spliced, and for no other.
  claim @has_booked(tray, old self, old tray) and @has_no_receipts_for(tray.worker)
  claim not tray.has_results()

  @receive(edit tray)
  @scheduler.extend_route(@splicer)
  @splice_all()
  if @gauge is some(gauge) and gauge.deadline is not none {
    @scheduler.revise_goal(gauge.likely_length(), @splicer)
  }

  @hand_orders(edit tray, is_busy)

  // This comes last, so that what was discarded leaves the shelf before its replacement arrives.
  @hand_receipts(edit tray)
  if @is_done() { :stop } else if tray.load() == 0 { :wait } else { :simulate }
}

fn Dispatcher.receive(edit self, edit tray: Tray) {
  claim every order: Order {
    if @splicer.awaits(order) { (old @splicer).awaits(order) }
  }

  claim @has_booked(tray, old self, old tray) and not tray.has_results()
  claim @is_done() == (old self).is_done()

  while tray.finished.pop() is some(segment) {
    @scheduler.learn(segment.order, segment.end)
    @splicer.deliver(segment)
  }

  for sighting in tray.sightings { @scheduler.learn(sighting.order, sighting.end) }
  @scouting -= tray.sightings.size
  @discarded += tray.sightings.size
  tray.sightings.clear()

  if edit @gauge is some(gauge) {
    for reading in tray.readings { gauge.keep(reading) }
  }

  tray.readings.clear()
}

fn Dispatcher.splice_all(edit self) {
  claim every worker: u8 { @uncleared(worker) == (old self).uncleared(worker) }
  claim if (old self).is_done() { @splicer.spliced == old @splicer.spliced }
  claim @is_done()
    or @splicer.queued(@splicer.current) == 0
    or @splicer.awaits(@splicer.next_needed())
  claim every order: Order { @splicer.awaits(order) == (old @splicer).awaits(order) }
  claim every segment: Segment {
    @times_receipted(segment) == (old self).times_receipted(segment)
  }

  while not @is_done() {
    invariant @ordered == @history.segment_count + @splicer.held + @scouting + @discarded

    segment = @splicer.splice() else return
    @history.append(segment)
    if edit @gauge is some(gauge) { gauge.advance(segment) }
    @receipts[segment.ticket.worker].spliced.push(segment)
    @shares[segment.ticket.worker] -= 1
  }
}

fn Dispatcher.hand_orders(edit self, edit tray: Tray, is_busy: Bool) {
  require tray.load() == 0
  claim @has_booked(tray, old self, old tray) and @splicer.spliced == old @splicer.spliced
  claim @ordered == old @ordered + tray.load()
  claim @splicer.next_needed() == (old @splicer).next_needed()
  claim if (old @splicer).awaits(@splicer.next_needed()) { @splicer.awaits(@splicer.next_needed()) }
  claim if @is_done() { tray.load() == 0 }
  claim if not @is_done() and (old @splicer).queued(@splicer.current) == 0 {
    tray.orders.first() == @splicer.next_needed() and @splicer.awaits(@splicer.next_needed())
  }

  if @is_done() { return }
  if @splicer.queued(@splicer.current) == 0 { @keep(@splicer.current, edit tray) }
  if not is_busy { @order_ahead(edit tray) }
  @fullest = max(@fullest, @splicer.capacity - @room())
}

fn Dispatcher.hand_receipts(edit self, edit tray: Tray) {
  claim @has_booked(tray, old self, old tray) and @has_no_receipts_for(tray.worker)

  tray.receipts.take_all(edit @receipts[tray.worker])
}

// A scout is never kept in the stockpile, but it's ordered ahead of need, and so it counts.
fn Dispatcher.room(self) -> Int { @splicer.capacity - @splicer.stockpiled() - @scouting }

fn Dispatcher.order_ahead(edit self, edit tray: Tray) {
  claim @has_booked(tray, old self, old tray) and @splicer.spliced == old @splicer.spliced
  claim @ordered - tray.load() == old @ordered - (old tray).load()
  claim @splicer.next_needed() == (old @splicer).next_needed()
  claim if (old @splicer).awaits(@splicer.next_needed()) { @splicer.awaits(@splicer.next_needed()) }
  claim if old tray.orders.size > 0 {
    tray.orders.size > 0 and tray.orders[0] == old tray.orders[0]
  }

  while tray.load() < @crew.batch_for(tray.worker) {
    if @room() == 0 {
      stale = @scheduler.find_stale(@splicer) else return
      segment = @splicer.discard(stale)
      @receipts[segment.ticket.worker].discarded.push(segment)
      @shares[segment.ticket.worker] -= 1
      @discarded += 1
    }

    advice = @scheduler.advise(@splicer, @room()) else return
    match advice {
      :keep(site) => @keep(site, edit tray)
      :scout(order) => @scout(order, edit tray)
    }
  }
}

fn Dispatcher.keep(edit self, site: Site, edit tray: Tray) {
  require @room() > 0 or (site == @splicer.current and @splicer.queued(site) == 0)

  order = @splicer.request(site) else panic("there's room")
  @scheduler.note_order(order)
  @ordered += 1
  @shares[tray.worker] += 1
  tray.orders.push(order)
}

fn Dispatcher.scout(edit self, order: Order, edit tray: Tray) {
  require @room() > 0

  @scheduler.note_order(order)
  @ordered += 1
  @scouting += 1
  tray.scouts.push(order)
}
