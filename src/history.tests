import ./lattice { Direction }
import ./plain

fn History.walk(edit self, path: [Direction]) {
  segment = plain.segment_along(@end, path)
  @append(segment)
  @add_visits(plain.history_of([segment]).visits)
}

test "a lap of the cube comes back to its site, but a long way off" {
  var history = History.new(0)
  history.walk(List.filled(16, Direction.west))
  expect history.end == 0 and history.displacement() == [-16, 0, 0]
}

test "the busiest sites come first, and ties go by name" {
  var history = History.new(0)
  history.walk([:north, :up])
  history.walk([:down, :south])
  expect history.visits.busiest_sites().map(lattice.name) == ["aba", "aaa", "abb"]
  expect history.segment_count == 2 and history.visits.total() == 4
}

test "a count that needs several bytes keeps them all" {
  round_trips = each(255, 256, 70_000)
  var history = History.new(0)
  history.walk(List.filled_by(2 * round_trips, i => if i % 2 == 0 { Direction.up } else { :down }))
  expect history.visits.at(0) == round_trips and history.visits.at(1) == round_trips
}
