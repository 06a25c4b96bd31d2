import ./segments { Segment }

fn stock(edit splicer: Splicer, site: Site, end: Site) {
  order = splicer.request(site) else panic("it was refused")
  splicer.deliver(Segment { order, end, tallies: [] })
}

test "a forecast follows the stockpile until it runs out" {
  var splicer = Splicer.new(start: 1, capacity: 9), scheduler = Scheduler.new()
  expect scheduler.forecast(splicer, needed: 9) == 1
  stock(edit splicer, 1, end: 2)
  stock(edit splicer, 2, end: 1)
  expect scheduler.forecast(splicer, needed: 9) == 1
  stock(edit splicer, 1, end: 3)
  expect scheduler.forecast(splicer, needed: 4) == 3
  expect scheduler.forecast(splicer, needed: 3) is none
}

test "it guesses an unfinished segment's end from what it has learned" {
  var splicer = Splicer.new(start: 1, capacity: 9), scheduler = Scheduler.new()
  _ = splicer.request(1)
  expect scheduler.forecast(splicer, needed: 9) == 1
  for end in [2, 2, 2, 3] { scheduler.learn(1, end) }
  guesses = List.filled_by(1000, _ => scheduler.forecast(splicer, needed: 9))
  expect guesses.all(site => site == 2 or site == 3)
  expect 700 < guesses.count(site => site == 2) < 800

  for _ in 0..remembered_ends { scheduler.learn(1, 4) }
  for _ in 0..100 { expect scheduler.forecast(splicer, needed: 9) == 4 }
}

test "the site that forecasts left longest ago gives up its segments first" {
  var splicer = Splicer.new(start: 1, capacity: 9), scheduler = Scheduler.new()
  for (site, end) in [(1, 2), (2, 3), (1, 4), (2, 4)] {
    stock(edit splicer, site, end)
    scheduler.learn(site, end)
  }

  // The ion goes from 1 to 2 to 3, and leaves a segment behind at each of the first two.
  for _ in 0..2 {
    expect scheduler.forecast(splicer, needed: 9) == 3
    expect scheduler.stalest(splicer) is none
    _ = splicer.splice()
  }

  for _ in 0..patience { _ = scheduler.forecast(splicer, needed: 9) }
  for site in [1, 2] {
    expect scheduler.stalest(splicer) == site
    splicer.discard(site)
  }

  expect scheduler.stalest(splicer) is none
}
