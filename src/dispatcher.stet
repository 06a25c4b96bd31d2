// Decides all that happens when a worker comes back: what's spliced, and what the worker does next.
import ./history { History }
import ./lattice { Site }
import ./scheduler { Scheduler }
import ./segments { Order, Segment }
import ./splicer { Splicer }

pub type Assignment = simulate(Order) | wait | stop

pub type Dispatcher {
  pub readonly goal: Size,  // how many segments to splice
  pub readonly history: History,
  pub readonly splicer: Splicer,
  pub readonly ordered: Size = 0,
  pub readonly discarded: Size = 0,
  pub readonly fullest: Int = 0,  // the most that the stockpile has held
  scheduler: Scheduler = Scheduler.new(),
}
  claim @history.end == @splicer.current
  claim @history.segment_count <= @goal
  claim @fullest <= @splicer.capacity

  // Every segment that was ordered is accounted for.
  claim @ordered == @history.segment_count + @splicer.held + @discarded

pub fn Dispatcher.new(start: Site, goal: Size, capacity: Size) -> Dispatcher {
  Dispatcher { goal, history: History.new(start), splicer: Splicer.new(start, capacity) }
}

pub fn Dispatcher.is_done(self) -> Bool { @history.segment_count == @goal }

// Takes a worker's finished segment, if it has one, and returns its next assignment.
//
// This has to be one step. The ion only moves when a segment comes in, so the worker that brought
// it is always free for the new site, however busy the others are.
pub fn Dispatcher.trade(edit self, take finished: Segment?) -> Assignment {
  claim (result is :stop) == @is_done()
  claim @ordered == old @ordered + Int(result is :simulate(_))

  // The segment that the history needs is always with a worker: this one, unless another has it.
  claim @is_done() or @splicer.awaits(@splicer.next_needed())
  claim @is_done()
    or result == :simulate(@splicer.next_needed())
    or (old @splicer).awaits(@splicer.next_needed())

  if take finished is some(segment) {
    @scheduler.learn(segment.order.site, segment.end)
    @splicer.deliver(segment)
  }

  @splice_all()
  if @is_done() { :stop } else { @assign() }
}

fn Dispatcher.splice_all(edit self) {
  claim @is_done()
    or @splicer.queued(@splicer.current) == 0
    or @splicer.awaits(@splicer.next_needed())
  claim every order: Order { @splicer.awaits(order) == (old @splicer).awaits(order) }

  while not @is_done() {
    segment = @splicer.splice() else return
    @history.append(segment)
  }
}

fn Dispatcher.assign(edit self) -> Assignment {
  require not @is_done()
  claim @splicer.next_needed() == (old @splicer).next_needed()
  claim if (old @splicer).queued(@splicer.current) == 0 {
    result == :simulate(@splicer.next_needed()) and @splicer.awaits(@splicer.next_needed())
  }

  claim if (old @splicer).awaits(@splicer.next_needed()) { @splicer.awaits(@splicer.next_needed()) }

  site = @scheduler.forecast(@splicer, @goal - @history.segment_count) else return :wait
  if not @splicer.has_room_for(site) and @scheduler.stalest(@splicer) is some(stale) {
    @splicer.discard(stale)
    @discarded += 1
  }

  order = @splicer.request(site) else return :wait
  @ordered += 1
  @fullest = max(@fullest, @splicer.stockpiled())
  :simulate(order)
}
