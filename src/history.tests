import ./lattice { Direction }
import ./segments { Order, Tally }

fn History.walk(edit self, path: [Direction]) {
  var site = @end, tallies = List<Tally>()
  for direction in path {
    site = lattice.neighbor(site, direction)
    tallies.push(Tally { hop: hops.arriving(site, direction), count: 1 })
  }

  @append(Segment { order: Order { site: @end, number: 0 }, end: site, tallies })
}

test "a lap of the cube comes back to its site, but a long way off" {
  var history = History.new(0)
  history.walk(List.filled(16, Direction.west))
  expect history.end == 0 and history.displacement == [-16, 0, 0]
}

test "the busiest sites come first, and ties go by name" {
  var history = History.new(0)
  history.walk([:north, :up])
  history.walk([:down, :south])
  expect history.busiest_sites().map(lattice.name) == ["aba", "aaa", "abb"]
  expect history.segment_count == 2 and history.hop_count == 4
}
