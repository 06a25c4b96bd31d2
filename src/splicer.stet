// Keeps the stockpile of segments, and hands them over in the order of the history.
import ./lattice { Site, site_count }
import ./segments { Order, Segment }

// One site's orders that haven't been spliced, oldest first. `slots[i]` is for the order numbered
// `used + i`, and is none until its segment is delivered.
type Queue { used: Size = 0, slots: Deque<Segment?> = Deque() }

spec fn Queue.is_filed_right(self, site: Int) -> Bool {
  every i, slot in @slots.items() {
    if slot is some(segment) {
      segment.order.site == site and segment.order.number == @used + i
    }
  }
}

pub type Splicer {
  pub readonly capacity: Size,
  pub readonly start: Site,
  pub readonly current: Site,   // where the history ends
  pub readonly held: Size = 0,  // how many orders are in the queues, delivered or not
  queues: List<Queue> = List.filled(site_count, Queue {}),
  pub readonly spliced: ProofOnly<List<Segment>> = proof_only([]),
} where queues.size == site_count
  // Each spliced segment starts where the previous one ended.
  claim @current == end_of(@start, @spliced)
  claim every i, segment in @spliced { segment.order.site == end_of(@start, @spliced[..i]) }

  // One site's segments are used in the order of their numbers, and so none is used twice.
  claim every j, later in @spliced {
    every i in 0..j {
      if @spliced[i].order.site == later.order.site {
        @spliced[i].order.number < later.order.number
      }
    }
  }

  claim every segment: Segment { @spliced.count_of(segment) <= 1 }

  // The stockpile stays within its bound.
  claim @held == @queues.sum(queue => queue.slots.size)
  claim @held <= @capacity + Int(@queues[@current].slots.size > 0)
  claim every method { @capacity == old @capacity }

  // None is skipped: a site's queue starts just after the segments that the history has used.
  claim every site, queue in @queues {
    queue.used == @spliced.count(segment => segment.order.site == site)
  }

  claim every site, queue in @queues { queue.is_filed_right(site) }
  claim every segment in @spliced { segment.order.number < @queues[segment.order.site].used }

spec fn end_of(start: Int, history: [Segment]) -> Int {
  if history.size == 0 { start } else { history[history.size - 1].end }
}

pub fn Splicer.new(start: Site, capacity: Size) -> Splicer {
  claim result.start == start and result.capacity == capacity

  Splicer { capacity, start, current: start }
}

// How many of the site's segments have been requested and not yet spliced.
pub fn Splicer.queued(self, site: Site) -> Size { @queues[site].slots.size }

// The number that the site's next order will get.
pub fn Splicer.next_number(self, site: Site) -> Int { @queues[site].used + @queued(site) }

// The segment that the history needs next takes no room, because it's spliced as it arrives.
pub fn Splicer.stockpiled(self) -> Int { @held - Int(@queued(@current) > 0) }

// The current site's next segment is never refused.
pub fn Splicer.has_room_for(self, site: Site) -> Bool {
  (site == @current and @queued(site) == 0) or @stockpiled() < @capacity
}

// The order whose segment the history needs next.
pub fn Splicer.next_needed(self) -> Order {
  Order { site: @current, number: @queues[@current].used }
}

// Reserves a slot for the site's next segment. Returns none if there's no room.
pub fn Splicer.request(edit self, site: Site) -> Order? {
  // The current site is never refused its next segment, and no site is while there's room.
  claim (result is not none)
    == ((site == @current and (old self).queued(site) == 0) or (old self).stockpiled() < @capacity)

  // An order joins the back of its site's queue.
  claim if result is some(order) {
    order.site == site
      and order.number == @queues[site].used + (old self).queued(site)
      and @queued(site) == (old self).queued(site) + 1
      and @awaits(order)
  }

  claim every other: Order {
    @awaits(other) == ((old self).awaits(other) or result == other)
  }

  if not @has_room_for(site) { return none }
  edit queue = @queues[site]
  order = Order { site, number: queue.used + queue.slots.size }
  queue.slots.push_back(none)
  @held += 1
  order
}

// Whether the order has been requested, and its segment hasn't been delivered.
pub fn Splicer.awaits(self, order: Order) -> Bool {
  queue = @queues[order.site]
  position = order.number - queue.used
  0 <= position < queue.slots.size and queue.slots[position] is none
}

// How many orders it awaits.
pub fn Splicer.awaited(self) -> Int {
  @queues.sum(queue => queue.slots.count(slot => slot is none))
}

pub fn Splicer.deliver(edit self, take segment: Segment) {
  require @awaits(segment.order)
  claim every order: Order {
    @awaits(order) == ((old self).awaits(order) and order != old segment.order)
  }

  edit queue = @queues[segment.order.site]
  position = segment.order.number - queue.used
  queue.slots[position] = segment
}

// Removes and returns the history's next segment. Returns none if it hasn't been delivered.
pub fn Splicer.splice(edit self) -> Segment? {
  claim @spliced == if result is some(segment) { old @spliced + [segment] } else { old @spliced }

  // It takes the front of the current site's queue as soon as that's there, and never skips it.
  claim result == ((old @queues[@current].slots.items()).first() else none)
  claim if result is some(segment) { segment.order.number == old @queues[@current].used }
  claim if result is none { @queued(@current) == 0 or @awaits(@next_needed()) }
  claim every order: Order { @awaits(order) == (old self).awaits(order) }

  edit queue = @queues[@current]
  if queue.slots.is_empty() or queue.slots[0] is none { return none }
  some(some(segment)) = queue.slots.pop_front() else panic("the first slot is full")
  queue.used += 1
  @held -= 1
  @current = segment.end
  @spliced = proof_only(@spliced + [segment])
  segment
}

// Only a site's last order can go, since a gap would break the order of the rest, and only once no
// worker has it.
pub fn Splicer.can_discard(self, site: Site) -> Bool {
  slots = @queues[site].slots
  site != @current and not slots.is_empty() and slots[slots.size - 1] is not none
}

// Frees the room of the site's last segment. The site's next order gets its number, and so the same
// segment, which keeps the choice of what to discard from biasing the history.
pub fn Splicer.discard(edit self, site: Site) -> ignorable Segment {
  require @can_discard(site)
  claim @stockpiled() == (old self).stockpiled() - 1
  claim every order: Order { @awaits(order) == (old self).awaits(order) }

  edit slots = @queues[site].slots
  some(some(segment)) = slots.pop_back() else panic("the last slot is full")
  if slots.is_empty() { slots = Deque() }  // It may have been long, and the ion has gone.
  @held -= 1
  segment
}
