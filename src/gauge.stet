// Follows the history's clock and position, one spliced segment at a time.
import ./deadline { Deadline }
import ./diffusion { Diffusion }
import ./lattice { Displacement, Site, side }
import ./segments { Reading, Segment }
import ./stays { Ticks }

// Where the history is after that many segments, and how far that is from its start.
pub data Point { segments: Size = 0, clock: Ticks = 0, site: Site, moved: Displacement = [0; 3] }

// How many segments there are from one row of the trace to the next.
pub type Interval = Int where it >= 1

pub type Gauge {
  pub readonly start: Site,
  pub readonly goal: Size,
  pub readonly deadline: Deadline?,  // which may end the history before its goal
  pub readonly interval: Interval?,  // if the run is traced
  pub readonly now: Point,
  pub readonly diffusion: Diffusion,
  pub readonly rows: List<Point>,  // that the trace hasn't had yet
  // By ticket, so it has no more slots than the workers' shelves. A discarded segment's reading
  // stays until its slot is used again.
  readings: List<List<Reading?>> = [],
  pub readonly counted: ProofOnly<List<Reading>> = proof_only([]),
}
  // It has added up the readings that were counted, and nothing else.
  claim @now.segments == @counted.size and @diffusion.segments == @counted.size
  claim @now.clock == @counted.sum(reading => reading.ticks)
  claim every axis, moved in @now.moved {
    moved
      == side * @counted.sum(reading => Int(reading.laps[axis]))
        + lattice.coordinates(@now.site)[axis]
        - lattice.coordinates(@start)[axis]
  }

  // No segment is counted once the clock has reached the deadline.
  claim if @deadline is some(deadline) {
    every count in 0..@counted.size { @clock_after(count) < deadline.time }
  }

pub spec fn Gauge.clock_after(self, count: Int) -> Int {
  @counted[..count].sum(reading => reading.ticks)
}

// Whether it has counted just these segments, in this order.
pub spec fn Gauge.has_counted(self, segments: [Segment]) -> Bool {
  @counted.size == segments.size and every i, reading in @counted { reading.segment == segments[i] }
}

pub fn Gauge.new(
  start: Site,
  goal: Size,
  interval: Interval? = none,
  deadline: Deadline? = none,
) -> Gauge {
  now = Point { site: start }
  rows: List<Point> = if interval is none { [] } else { [now] }
  Gauge { start, goal, deadline, interval, now, diffusion: Diffusion.new(goal), rows }
}

pub fn Gauge.is_out_of_time(self) -> Bool {
  @deadline is some(deadline) and @now.clock >= deadline.time
}

// About how many segments the history will have.
pub fn Gauge.likely_length(self) -> Size {
  deadline = @deadline else return @goal
  @now.segments + deadline.segments_left(@now.clock, most: @goal - @now.segments)
}

// Keeps a reading until its segment is spliced, which it may never be.
pub fn Gauge.keep(edit self, reading: Reading) {
  ticket = reading.segment.ticket
  @readings.grow_to(Int(ticket.worker) + 1, [])
  edit slots = @readings[ticket.worker]
  slots.grow_to(ticket.slot + 1, none)
  slots[ticket.slot] = reading
}

// Counts the history's next segment.
pub fn Gauge.advance(edit self, segment: Segment) {
  require segment.order.site == @now.site
  proved require not @is_out_of_time()
  claim @counted.size == old @counted.size + 1 and @counted[..old @counted.size] == old @counted
  claim @counted[old @counted.size].segment == segment and @now.site == segment.end
  claim @start == old @start and @goal == old @goal and @interval == old @interval
  claim @deadline == old @deadline

  // The trace gets one row for every Nth segment and for the last, and none for any other.
  claim if @interval is some(n)
      and (@counted.size % n == 0 or @counted.size == @goal or @is_out_of_time()) {
    @rows == old @rows + [@now]
  } else {
    @rows == old @rows
  }

  reading = @readings[segment.ticket.worker][segment.ticket.slot].take()
    else panic("a segment comes with its reading")
  if reading.segment != segment { panic("a ticket is for just one segment") }

  (from, to) = (lattice.coordinates(@now.site), lattice.coordinates(segment.end))
  for axis in 0..3 {
    @now.moved[axis] += Int(reading.laps[axis]) * side + to[axis] - from[axis]
  }

  @now.segments += 1
  @now.clock += reading.ticks
  @now.site = segment.end
  @counted = proof_only(@counted + [reading])
  @diffusion.add(@now.moved)
  interval = @interval else return
  if @now.segments % interval == 0 or @now.segments == @goal or @is_out_of_time() {
    @rows.push(@now)
  }
}

pub fn Gauge.forget_rows(edit self) { @rows.clear() }
