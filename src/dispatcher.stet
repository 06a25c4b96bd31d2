// Decides all that happens when a worker comes back: what's spliced, and what the worker does next.
import ./history { History, Visits }
import ./lattice { Site }
import ./scheduler { Scheduler }
import ./segments { Order, Tray }
import ./splicer { Splicer }

pub type Assignment = simulate | wait | stop

// The most orders that a worker gets at once.
pub type BatchSize = Int where it >= 1

pub type Dispatcher {
  pub readonly goal: Size,  // how many segments to splice
  pub readonly batch_size: BatchSize,
  pub readonly history: History,
  pub readonly splicer: Splicer,
  pub readonly ordered: Size = 0,
  pub readonly discarded: Size = 0,
  pub readonly fullest: Int = 0,  // the most that the stockpile has held
  scheduler: Scheduler = Scheduler.new(),
}
  claim @history.end == @splicer.current
  claim @history.segment_count <= @goal
  claim @fullest <= @splicer.capacity

  // Every segment that was ordered is accounted for.
  claim @ordered == @history.segment_count + @splicer.held + @discarded

pub fn Dispatcher.new(
  start: Site,
  goal: Size,
  capacity: Size,
  batch_size: BatchSize,
) -> Dispatcher {
  Dispatcher {
    goal,
    batch_size,
    history: History.new(start),
    splicer: Splicer.new(start, capacity),
  }
}

pub fn Dispatcher.is_done(self) -> Bool { @history.segment_count == @goal }

pub fn Dispatcher.add_visits(edit self, visits: Visits) { @history.add_visits(visits) }

// Takes a worker's finished segments, and gives it those that could be spliced and its next orders.
//
// This has to be one step. The ion only moves when a segment comes in, so the worker that brought
// it is always free for the new site, however busy the others are.
pub fn Dispatcher.trade(edit self, edit tray: Tray) -> Assignment {
  require tray.orders.is_empty()
  tested claim (result is :stop) == @is_done()
  tested claim (result is :simulate) == not tray.orders.is_empty()
  tested claim @ordered == old @ordered + tray.orders.size

  // The segment that the history needs is always with a worker: this one, unless another has it.
  tested claim @is_done() or @splicer.awaits(@splicer.next_needed())
  tested claim @is_done()
    or tray.orders.has(@splicer.next_needed())
    or (old @splicer).awaits(@splicer.next_needed())

  while tray.finished.pop() is some(segment) {
    @scheduler.learn(segment.order.site, segment.end)
    @splicer.deliver(segment)
  }

  @splice_all(edit tray)
  if @is_done() { return :stop }
  while tray.orders.size < @batch_size and @assign() is some(order) { tray.orders.push(order) }
  if tray.orders.is_empty() { :wait } else { :simulate }
}

fn Dispatcher.splice_all(edit self, edit tray: Tray) {
  claim @is_done()
    or @splicer.queued(@splicer.current) == 0
    or @splicer.awaits(@splicer.next_needed())
  claim every order: Order { @splicer.awaits(order) == (old @splicer).awaits(order) }

  while not @is_done() {
    segment = @splicer.splice() else return
    @history.append(segment)
    tray.spliced.push(segment)
  }
}

fn Dispatcher.assign(edit self) -> Order? {
  require not @is_done()
  claim @splicer.next_needed() == (old @splicer).next_needed()
  claim if (old @splicer).queued(@splicer.current) == 0 {
    result == @splicer.next_needed() and @splicer.awaits(@splicer.next_needed())
  }

  claim if (old @splicer).awaits(@splicer.next_needed()) { @splicer.awaits(@splicer.next_needed()) }

  site = try @scheduler.forecast(@splicer, @goal - @history.segment_count)
  if not @splicer.has_room_for(site) and @scheduler.stalest(@splicer) is some(stale) {
    @splicer.discard(stale)
    @discarded += 1
  }

  order = try @splicer.request(site)
  @ordered += 1
  @fullest = max(@fullest, @splicer.stockpiled())
  order
}
