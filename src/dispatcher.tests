import random
import ./deadline { Deadline }
import ./hops { HopTable }
import ./material { Material }
import ./plain
import ./stays { Stays }
import ./walker { Walker }

// At this temperature, the ion leaves its cage about once in 1,000 hops.
const hop_table = HopTable.new(Material.new(1), 650)
const hot_table = HopTable.new(Material.new(1), 3000)

// Imaginary workers, whose trays come back in whatever order a test likes.
type Team {
  dispatcher: Dispatcher,
  walkers: List<Walker>,
  idle: List<Tray>,
  hop_table: HopTable = hop_table,
  running: List<Tray> = [],
}

fn Team.new(
  goal: Size,
  capacity: Size,
  crew: Crew,
  walker: Walker,
  deadline: Deadline? = none,
) -> Team {
  gauge = walker.stays.map(_ => Gauge.new(0, goal, deadline: deadline))
  Team {
    dispatcher: Dispatcher.new(0, goal, capacity, crew, gauge),
    walkers: List.filled(crew.workers, walker),
    idle: List.filled_by(crew.workers, worker => Tray { worker: u8(worker) }),
  }
}

fn one_at_a_time(workers: Int) -> Crew { Crew { workers, batch_size: 1 } }

fn Team.is_running(self, order: Order) -> Bool { @running.any(tray => tray.orders.has(order)) }

// Returns false if the worker is left idle.
fn Team.trade(edit self, take tray: Tray) -> Bool {
  assignment = @dispatcher.trade(edit tray)
  expect tray.load() <= @dispatcher.crew.batch_for(tray.worker)
  expect not tray.orders.any(order => @is_running(order))
  if assignment is :simulate { @running.push(tray) } else { @idle.push(tray) }
  assignment is :simulate
}

// Brings back one running tray, and then lets the idle workers ask for work.
fn Team.finish(edit self, which: Int) {
  var tray = @running.remove(which)
  @walkers[tray.worker].work_on(@hop_table, :hop_by_hop, edit tray)
  expect @walkers[tray.worker].shelf.slots.size <= @dispatcher.splicer.capacity + 1
  _ = @trade(tray)
  expect @dispatcher.is_done() or @is_running(@dispatcher.splicer.next_needed())
  @wake()
}

fn Team.wake(edit self) {
  while @idle.pop() is some(tray) and @trade(tray) {}
}

// Runs the history to its end, with the trays coming back in an order that `shuffle` picks. It
// calls `check` after each one.
fn Team.finish_in_any_order(edit self, shuffle: Int, check: fn(Team)) {
  var rng = random.new(shuffle)
  @wake()
  while not @running.is_empty() {
    @finish(rng.below(@running.size))
    check(self)
  }
}

// Runs the history to its end as if every tray took the same time, and returns how many of those
// times that took.
fn Team.count_rounds(edit self) -> Int {
  var rounds = 0
  @wake()
  while not @dispatcher.is_done() {
    for _ in 0..@running.size { @finish(0) }
    rounds += 1
  }

  rounds
}

// Each worker trades once more, to collect its last receipts.
fn Team.history(edit self) -> History {
  while not @running.is_empty() { @finish(0) }
  for edit tray in @idle {
    expect @dispatcher.trade(edit tray) is :stop
    @walkers[tray.worker].work_on(@hop_table, :hop_by_hop, edit tray)
    @dispatcher.add_totals(@walkers[tray.worker].shelf.totals)
  }

  @dispatcher.history
}

type Few = Int where 1 <= it <= 9
type SmallCapacity = Int where 0 <= it <= 20

// How the work is shared out, and the order in which it's finished. None of it may change the
// history.
data Sharing {
  workers: Few,
  capacity: SmallCapacity,
  batch_size: Few,
  foreman_batch_size: Few?,
  shuffle: Int,
}

fn Sharing.team(self, goal: Size, walker: Walker, deadline: Deadline? = none) -> Team {
  crew = Crew {
    workers: @workers,
    batch_size: @batch_size,
    foreman_batch_size: @foreman_batch_size,
  }

  Team.new(goal, @capacity, crew, walker, deadline)
}

test "the history is the plain version's, whoever finishes first" (
  luck: Int,
  is_roaming: Bool,
  sharing: Sharing,
) {
  walker = Walker.new(luck, if is_roaming { 2000 } else { 60 })
  var team = sharing.team(goal: 80, walker)
  team.finish_in_any_order(sharing.shuffle, now => {
    scouts = now.running.sum(tray => tray.scouts.size)
    expect now.dispatcher.splicer.held + scouts <= sharing.capacity + 1
  })

  expect team.history() == plain.history_from(0, 80, walker, hop_table)
}

const timed_stays = Stays.new(Material.new(1), 650)

test "the gauge keeps up with the plain version's hops, whoever finishes first" (
  luck: Int,
  sharing: Sharing,
) {
  stops = plain.stops_from(0, count: 80, length: 150, seed: 1, luck, temperature: 650)
  var team = sharing.team(goal: 80, Walker.new(luck, 150, timed_stays))
  team.finish_in_any_order(sharing.shuffle, now => {
    gauge = now.dispatcher.gauge else panic("the run is measured")
    expect gauge.now.segments == now.dispatcher.history.segment_count
    expect stops[gauge.now.segments].is_at(gauge.now)
  })

  expect team.history() == plain.history_from(0, 80, Walker.new(luck, 150), hop_table)
}

type SmallCount = Int where 1 <= it <= 80

test "the deadline or the goal ends the history, whichever comes first and whoever finishes first" (
  luck: Int,
  goal: SmallCount,
  timely: SmallCount,
  guess: SmallCount,
  sharing: Sharing,
) {
  stops = plain.stops_from(0, timely, length: 150, seed: 1, luck, temperature: 650)
  deadline = plain.deadline_during(stops, timely, guess)
  var team = sharing.team(goal, Walker.new(luck, 150, timed_stays), deadline)
  team.finish_in_any_order(sharing.shuffle, _ => {})

  count = min(goal, timely)
  expect team.history() == plain.history_from(0, count, Walker.new(luck, 150), hop_table)
  expect team.dispatcher.gauge is some(gauge) and stops[count].is_at(gauge.now)
}

test "while the segment that's needed is late, the others fill the stockpile and then wait" {
  var team = Team.new(goal: 1000, capacity: 10, one_at_a_time(4), Walker.new(1, 20))
  team.wake()
  while team.running.size > 1 { team.finish(1) }
  expect team.dispatcher.history.segment_count == 0
  expect team.dispatcher.fullest == 10 and team.idle.size == 3
}

test "nothing is ordered beyond the goal" {
  var team = Team.new(goal: 3, capacity: 10, one_at_a_time(8), Walker.new(1, 20))
  team.wake()
  expect team.running.size == 3
}

test "nothing is ordered beyond a deadline that's as far off as it seems" {
  stops = plain.stops_from(0, count: 3, length: 20, seed: 1, luck: 1, temperature: 650)
  deadline = plain.deadline_during(stops, 3, guess: 3)
  var team = Team.new(1 << 50, 10, one_at_a_time(8), Walker.new(1, 20, timed_stays), deadline)
  team.wake()
  expect team.running.size == 3
}

// One worker would need 1,000 rounds.
test "workers stay useful when a deadline is further off or nearer than it seemed" {
  stops = plain.stops_from(0, count: 1000, length: 10, seed: 1, luck: 1, temperature: 650)
  deadline = plain.deadline_during(stops, 1000, guess: each(250, 4000))
  var team = Team.new(1 << 50, 64, one_at_a_time(8), Walker.new(1, 10, timed_stays), deadline)
  expect team.count_rounds() < 250
  expect team.dispatcher.history.segment_count == 1000
}

// One worker would need 4,000 rounds.
test "eight workers stay useful, long after the stockpile has first filled" {
  var team = Team.new(goal: 4000, capacity: 64, one_at_a_time(8), Walker.new(1, 10))
  expect team.count_rounds() < 800
  expect team.dispatcher.discarded > 64
  expect team.history() == plain.history_from(0, 4000, team.walkers[0], hop_table)
}

// The ion hardly ever keeps to its cage here, so few guesses come true.
test "packs stay useful when the ion roams, by scouting" {
  crew = Crew { workers: 2, batch_size: 16 }
  var team = Team.new(goal: 30_000, capacity: 1024, crew, Walker.new(1, 30))
  team.hop_table = hot_table
  expect team.count_rounds() < 2000
  expect team.history() == plain.history_from(0, 30_000, team.walkers[0], hot_table)
}

test "a busy worker only gets the segment that the history needs" {
  var dispatcher = Dispatcher.new(0, 100, 10, Crew { workers: 2, batch_size: 4 })
  var first = Tray { worker: 0 }, second = Tray { worker: 1 }
  expect dispatcher.trade(edit first, is_busy: true) is :simulate
  expect first.orders == [Order { site: 0, number: 0 }]
  expect dispatcher.trade(edit second, is_busy: true) is :wait
}
