// Learns where segments lead, and advises which to order next.
//
// An end takes two bytes, so the scheduler remembers it even if the segment was discarded. By
// following those ends it finds the route: the segments that the history is sure to use. All of
// those can then be simulated at once, however hard they were to foresee.
//
// It only gives advice. Bad advice wastes work, but can't change the history.
import random
import ./cages
import ./lattice { Site, site_count }
import ./segments { Order }
import ./splicer { Splicer }

// `keep` asks for the next segment of the site's queue. `scout` asks for a later one, only to learn
// where it ends.
pub type Advice = keep(Site) | scout(Order)

// How many workers there are, and the most orders that each gets at once. If there's a foreman,
// it's worker 0, and the others each have a second batch waiting.
pub data Crew { workers: Int, batch_size: Int, foreman_batch_size: Int? = none }
  where workers >= 1 and batch_size >= 1 and (foreman_batch_size else 1) >= 1

pub fn Crew.has_foreman(self) -> Bool { @foreman_batch_size is not none }

pub fn Crew.batch_for(self, worker: Int) -> Int {
  if worker == 0 and @foreman_batch_size is some(size) { size } else { @batch_size }
}

// How many orders may be out at once.
fn Crew.lanes(self) -> Int {
  @batch_for(0) + (@workers - 1) * @batch_size * if @has_foreman() { 2 } else { 1 }
}

// How many of the route's latest steps may be waiting for a replacement. With few, only the sites
// that need known ends get them, which wastes least. A foreman has no time for the forecasts that
// this takes.
fn Crew.most_used(self) -> Int {
  if @has_foreman() { 12 * @lanes() } else { @lanes().ceil_div(4) }
}

// How many of the route's segments may be waiting to be ordered. That's several times what a run
// needs. If one is forgotten, it's still ordered when the history gets there.
fn Crew.most_sure(self) -> Int { 4 * site_count + 16 * @lanes() }

// Shares are counted in millionths.
const whole = 1_000_000

// The share of segments that leave their cages is a moving average, over about this many. Each new
// one pulls it 1/64 of the way to all or none, so it follows the ion with no list of old segments.
const roaming_memory = 64

// Below this share of segments that leave their cages, it pays to stock up on what's forecast. A
// foreman's big batches fill the stockpile so fast that each escape leaves it full of stale ones.
fn Crew.most_roaming(self) -> Int {
  whole / if @has_foreman() { 100 } else { 4 }
}

// A guess is one of the latest ends, which takes constant time and memory.
const remembered_ends = 8

// A site keeps its segments until this many batches in a row have missed it. Without that, a small
// stockpile would keep trading one useful segment for another.
const patience = 32

const unknown = u16.max_value()

// While the route is stuck, each of the crew's lanes gets at most this many guesses.
const most_hunches = 4

type SiteNotes {
  routed: Size = 0,             // how many of the site's segments are on the route
  ahead: Deque<u16> = Deque(),  // the ends of those that have been ordered after them
  last_wanted: Int = 0,         // how many orders there had been when it was last thought of
  last_forecast: Int = 0,       // the latest forecast that reached this site
  imagined: Size = 0,           // the number of the next segment that it would use
  ends: Ring = Ring {},
  is_stocked: Bool = false,
}

// The number of the first segment that has never been ordered.
fn SiteNotes.fresh(self) -> Int { @routed + @ahead.size }

type Ring { items: [u16; remembered_ends] = [0; remembered_ends], added: Size = 0 }

fn Ring.add(edit self, item: Site) {
  @items[@added % remembered_ends] = u16(item)
  @added += 1
}

fn Ring.pick(self, edit rng: random.Rng) -> Site? {
  if @added == 0 { none } else { Site(@items[rng.below(min(@added, remembered_ends))]) }
}

// An imagined history, which goes on from the route's end.
type Forecast { serial: Int, age: Size = 0, site: Site, steps_left: Int }

pub type Scheduler {
  crew: Crew,
  pub readonly capacity: Size,  // the stockpile's
  most_sure: Int,
  most_used: Int,
  notes: List<SiteNotes> = List.filled(site_count, SiteNotes {}),
  orders: Int = 0,
  route_end: Site,
  goal: Size,  // how many segments the history is expected to have
  unrouted: Int,  // how many of those come after the route, which may have gone past them
  sure: Deque<Order> = Deque(),  // on the route, and not in the stockpile when it got there
  used: Deque<Site> = Deque(),  // where the route has lately used up a segment
  stocked: Deque<Site> = Deque(),  // has every site with a segment that's off the route
  hunches: Int = 0,  // how many orders have been guesses since the route last grew
  forecast: Forecast,
  moves: Ring = Ring {},  // the bits that differed between a start and its end
  roaming: Int = 0,       // the share of recent segments that left their cages
  rng: random.Rng = random.new(0),
} where notes.size == site_count
  // All that it remembers has a bound, which doesn't depend on the history's length.
  claim every notes in @notes { notes.ahead.size <= @capacity + 1 }
  claim @sure.size <= max(@most_sure, 1) and @used.size <= max(@most_used, 1)

  // No site is listed twice.
  claim @stocked.size == @notes.count(notes => notes.is_stocked)
  claim every site, notes in @notes { @stocked.items().count_of(site) == Int(notes.is_stocked) }
  claim every method {
    @capacity == old @capacity and @most_sure == old @most_sure and @most_used == old @most_used
  }

pub fn Scheduler.new(start: Site, goal: Size, capacity: Size, crew: Crew) -> Scheduler {
  forecast = Forecast { serial: 1, site: start, steps_left: goal }
  Scheduler {
    crew,
    capacity,
    most_sure: crew.most_sure(),
    most_used: crew.most_used(),
    route_end: start,
    goal,
    unrouted: goal,
    forecast,
  }
}

pub fn Scheduler.note_order(edit self, order: Order) {
  @orders += 1
  edit notes = @notes[order.site]
  notes.last_wanted = @orders

  // There's room for the ends of a whole stockpile, so only a scout's can be left out.
  if order.number == notes.fresh() and notes.ahead.size <= @capacity {
    notes.ahead.push_back(unknown)
  }
}

pub fn Scheduler.learn(edit self, order: Order, end: Site) {
  edit notes = @notes[order.site]
  if not (notes.routed <= order.number < notes.fresh()) { return }
  notes.ahead[order.number - notes.routed] = u16(end)
  notes.ends.add(end)
  @moves.add(order.site ^ end)
  has_roamed = not cages.share_a_cage(order.site, end)
  @roaming += (Int(has_roamed) * whole - @roaming) / roaming_memory
}

// Takes the route as far as the known ends go, and starts the forecast again from there.
pub fn Scheduler.extend_route(edit self, splicer: Splicer) {
  while @unrouted > 0 {
    site = @route_end
    edit notes = @notes[site]
    @route_end = Site.of(notes.ahead.first() else unknown) else break
    if notes.routed >= splicer.next_number(site) {
      if @sure.size >= @most_sure { @sure.pop_front() }
      @sure.push_back(Order { site, number: notes.routed })
    }

    notes.ahead.pop_front()
    notes.routed += 1
    notes.last_wanted = @orders
    @unrouted -= 1
    @hunches = 0
    @forecast.age += 1
    if @used.size >= @most_used { @used.pop_front() }
    @used.push_back(site)
  }

  // A foreman can't afford a new forecast for every trade.
  is_fresh = @forecast.age < @crew.lanes() and cages.share_a_cage(@forecast.site, @route_end)
  if not (@crew.has_foreman() and is_fresh) {
    @forecast = Forecast { serial: @forecast.serial + 1, site: @route_end, steps_left: @unrouted }
  }
}

// A deadline makes the history's length a guess, which gets better as it goes. The history may have
// passed the last one, and then the route has to catch up before anything more is ordered.
pub fn Scheduler.revise_goal(edit self, goal: Size, splicer: Splicer) {
  has_stopped = @unrouted <= 0
  @unrouted += goal - @goal
  @forecast.steps_left += goal - @goal
  @goal = goal
  if has_stopped { @extend_route(splicer) }
}

// `room` is how many more orders the stockpile has room for.
pub fn Scheduler.advise(edit self, splicer: Splicer, room: Int) -> Advice? {
  // Finding the route's next step comes first, unless the history is far behind.
  if @unrouted > 0 and @notes[@route_end].ahead.is_empty() and @sure.size <= @crew.lanes() {
    return @deepen(splicer, @route_end, may_keep: true)
  }

  while @sure.pop_front() is some(order) {
    if order.number >= splicer.next_number(order.site) { return Advice.keep(order.site) }
  }

  // An ion that lingers in its cage will soon use most of what's forecast.
  if @roaming < @crew.most_roaming() { return @keep_ahead(try @foresee(splicer, only_kept: true)) }

  // One that roams could be anywhere, so each site needs a few ends to be known.
  if @unrouted <= 0 or @hunches >= most_hunches * @crew.lanes() { return none }
  @hunches += 1
  site = @used.pop_front() else try @foresee(splicer, only_kept: false)

  // Some room is left for the route.
  @deepen(splicer, site, may_keep: room > @crew.lanes().ceil_div(8))
}

// Asks for the first of the site's segments that has never been ordered.
fn Scheduler.deepen(edit self, splicer: Splicer, site: Site, may_keep: Bool) -> Advice {
  number = @notes[site].fresh()
  can_keep = may_keep and splicer.next_number(site) == number
  if can_keep { @keep_ahead(site) } else { :scout(Order { site, number }) }
}

fn Scheduler.keep_ahead(edit self, site: Site) -> Advice {
  if not replace(edit @notes[site].is_stocked, true) { @stocked.push_back(site) }
  :keep(site)
}

// Goes on with the forecast, with a guess for each end that isn't known yet. Returns the site where
// it runs out of segments, or none if it lasts as long as the history.
fn Scheduler.foresee(edit self, splicer: Splicer, only_kept: Bool) -> Site? {
  while @forecast.steps_left > 0 {
    site = @forecast.site
    edit notes = @notes[site]
    is_first_visit = replace(edit notes.last_forecast, @forecast.serial) != @forecast.serial
    if is_first_visit or notes.imagined < notes.routed { notes.imagined = notes.routed }
    notes.last_wanted = @orders
    end = notes.ahead.get(notes.imagined - notes.routed) else return site
    if only_kept and notes.imagined >= splicer.next_number(site) { return site }

    notes.imagined += 1
    @forecast.steps_left -= 1
    @forecast.site = Site.of(end) else @guess_end(site)
  }

  none
}

// For a new site, the guess is a move that was made elsewhere, or else that the ion stays.
fn Scheduler.guess_end(edit self, site: Site) -> Site {
  @notes[site].ends.pick(edit @rng) else (site ^ (@moves.pick(edit @rng) else 0))
}

// Returns a site whose last segment is unlikely to be missed, or none if all are worth keeping.
pub fn Scheduler.find_stale(edit self, splicer: Splicer) -> Site? {
  for _ in 0..@stocked.size {
    site = @stocked[0]
    edit notes = @notes[site]
    has_spare = splicer.next_number(site) > notes.routed
    is_stale = @orders - notes.last_wanted >= patience * @crew.batch_size
    if has_spare and is_stale and splicer.can_discard(site) { return site }
    @stocked.pop_front()
    if has_spare { @stocked.push_back(site) } else { notes.is_stocked = false }
  }

  none
}
