import ./lattice { Direction, Site }
import ./plain
import ./segments { Order }

fn Stays.seconds_along(self, start: Site, path: [Direction]) -> F64 {
  (end, contents) = plain.walk_along(start, path)
  seconds(@time_of(Segment { order: Order { site: start, number: 0 }, end }, contents))
}

test "each hop takes the mean stay at the site that it leaves" (
  seed: Int,
  temperature: WarmKelvin,
  start: Site,
  path: List<Direction>,
) {
  crystal = Material.new(seed)
  var site = start, expected = 0.0
  for direction in path {
    expected += plain.seconds_at(crystal, temperature, site)
    site = lattice.neighbor(site, direction)
  }

  expect plain.is_close(Stays.new(crystal, temperature).seconds_along(start, path), expected, 1e-10)
}

test "a count that needs several bytes is timed in full, however hot or cold" {
  (crystal, temperature) = (Material.new(1), each(230, Int.max_value()))
  round_trips = each(255, 256, 70_000)
  path = List.filled_by(2 * round_trips, i => if i % 2 == 0 { Direction.up } else { :down })
  expected = F64(round_trips) * [0, 1].sum(site => plain.seconds_at(crystal, temperature, site))
  expect plain.is_close(Stays.new(crystal, temperature).seconds_along(0, path), expected, 1e-10)
}
