import ./segments { Segment }

// A splicer and its scheduler, with no dispatcher between them.
type Pair { splicer: Splicer, scheduler: Scheduler }

fn Pair.new(goal: Size) -> Pair {
  Pair {
    splicer: Splicer.new(start: 1, capacity: 99),
    scheduler: Scheduler.new(start: 1, goal, capacity: 99, Crew { workers: 4, batch_size: 1 }),
  }
}

fn Pair.order(edit self, site: Site) -> Order {
  order = @splicer.request(site) else panic("it was refused")
  _ = @scheduler.keep_ahead(site)
  @scheduler.note_order(order)
  order
}

fn Pair.stock(edit self, site: Site, end: Site) {
  order = @order(site)
  @scheduler.learn(order, end)
  @splicer.deliver(Segment { order, end })
}

fn Pair.scout(edit self, site: Site, end: Site) {
  order = Order { site, number: @scheduler.notes[site].fresh() }
  @scheduler.note_order(order)
  @scheduler.learn(order, end)
}

fn Pair.advice(edit self, room: Int = 99) -> Advice? {
  @scheduler.extend_route(@splicer)
  @scheduler.advise(@splicer, room)
}

test "the route follows the stockpile until it runs out" {
  var pair = Pair.new(goal: 4)
  expect pair.advice() == :keep(1)
  pair.stock(1, end: 2)
  pair.stock(2, end: 1)
  expect pair.advice() == :keep(1)
  pair.stock(1, end: 3)
  expect pair.advice() == :keep(3)
  pair.stock(3, end: 3)
  expect pair.advice() is none
}

test "the route goes on through scouted segments, which are then ordered again" {
  var pair = Pair.new(goal: 4)
  for (site, end) in [(7, 1), (1, 5), (5, 7), (9, 9)] { pair.scout(site, end) }

  // Site 1's first segment has to be ordered before its second can be.
  expect pair.advice() == :scout(Order { site: 1, number: 1 })
  pair.scout(1, end: 9)
  for site in [1, 5, 7, 1] {
    expect pair.advice() == :keep(site)
    _ = pair.order(site)
  }

  expect pair.advice() is none
}

test "it guesses an unfinished segment's end from what it has learned" {
  var pair = Pair.new(goal: 9)
  _ = pair.order(1)
  expect pair.advice() == :keep(1)
  for end in [16, 16, 16, 256] { pair.stock(1, end) }
  guesses = List.filled_by(1000, _ => pair.advice())
  expect guesses.all(advice => advice == :keep(16) or advice == :keep(256))
  expect 700 < guesses.count(advice => advice == :keep(16)) < 830
}

test "a roaming ion's segments are replaced, and only scouted if room is short" {
  var pair = Pair.new(goal: 999)
  for i in 0..40 { pair.stock(1 + 100 * i, end: 101 + 100 * i) }
  _ = pair.order(4001)
  var crowded = copy pair
  expect pair.advice() == :keep(3901)
  expect crowded.advice(room: 1) == :scout(Order { site: 3901, number: 1 })
}

test "a site gives up its spare segments once it has been missed for long enough" {
  var pair = Pair.new(goal: 999)
  for (site, end) in [(1, 2), (2, 3), (1, 4), (2, 4)] { pair.stock(site, end) }

  // The ion goes from 1 to 2 to 3, and leaves a segment behind at each of the first two.
  expect pair.advice() == :keep(3)
  for _ in 0..2 { _ = pair.splicer.splice() }
  for _ in 0..patience {
    expect pair.scheduler.find_stale(pair.splicer) is none
    _ = pair.order(3)
  }

  for site in [1, 2] {
    expect pair.scheduler.find_stale(pair.splicer) == site
    pair.splicer.discard(site)
  }

  expect pair.scheduler.find_stale(pair.splicer) is none
}

test "a site's ends are remembered only as deep as the stockpile" {
  var pair = Pair.new(goal: 999)
  for _ in 0..150 { pair.scout(7, end: 7) }
  expect pair.scheduler.notes[7].ahead.size == 100

  // The route uses those up, and then the first that was left out is scouted again.
  pair.stock(1, end: 7)
  pair.scheduler.extend_route(pair.splicer)
  pair.scheduler.sure.clear()
  expect pair.advice() == :scout(Order { site: 7, number: 100 })
}

test "a route that's far ahead of the orders forgets its oldest steps" {
  var pair = Pair.new(goal: 99_999)
  steps = pair.scheduler.most_sure + 5
  for _ in 0..steps {
    pair.scout(1, end: 1)
    pair.scheduler.extend_route(pair.splicer)
  }

  expect pair.scheduler.sure.size == steps - 5 and pair.scheduler.sure[0].number == 5
  expect pair.advice() == :keep(1)
}
