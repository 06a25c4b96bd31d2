import ./lattice { Direction }
import ./plain

fn History.walk(edit self, path: [Direction]) {
  plain.extend(edit self, plain.walk_along(@end, path))
}

test "a lap of the cube comes back to its site, but a long way off" {
  var history = History.new(0)
  history.walk(List.filled(16, Direction.west))
  expect history.end == 0 and history.displacement() == [-16, 0, 0]
}

test "the busiest sites come first, and ties go by name" {
  var history = History.new(0)
  history.walk([:north, :up])
  history.walk([:down, :south])
  expect history.totals.busiest_sites().map(lattice.name) == ["aba", "aaa", "abb"]
  expect history.segment_count == 2 and history.totals.hop_count() == 4
}

test "a count that needs several bytes keeps them all" {
  round_trips = each(255, 256, 70_000)
  var history = History.new(0)
  history.walk(List.filled_by(2 * round_trips, i => if i % 2 == 0 { Direction.up } else { :down }))
  expect history.totals.visits(0) == round_trips and history.totals.visits(1) == round_trips
}
