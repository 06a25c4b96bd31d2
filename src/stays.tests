import ./lattice { Direction, Site }
import ./plain
import ./segments { Order }

fn Stays.seconds_along(self, start: Site, path: [Direction]) -> F64 {
  (end, contents) = plain.walk_along(start, path)
  seconds(@time_of(Segment { order: Order { site: start, number: 0 }, end }, contents))
}

test "each hop takes the mean stay at the site that it leaves" (
  seed: Int,
  temperature: WarmKelvin,
  start: Site,
  path: List<Direction>,
) {
  crystal = Material.new(seed)
  var site = start, expected = 0.0
  for direction in path {
    expected += plain.seconds_at(crystal, temperature, site)
    site = lattice.neighbor(site, direction)
  }

  expect plain.is_close(Stays.new(crystal, temperature).seconds_along(start, path), expected, 1e-10)
}

test "a count that needs several bytes is timed in full, however hot or cold" {
  (crystal, temperature) = (Material.new(1), each(230, Int.max_value()))
  round_trips = each(255, 256, 70_000)
  path = List.filled_by(2 * round_trips, i => if i % 2 == 0 { Direction.up } else { :down })
  expected = F64(round_trips) * [0, 1].sum(site => plain.seconds_at(crystal, temperature, site))
  expect plain.is_close(Stays.new(crystal, temperature).seconds_along(0, path), expected, 1e-10)
}

// These are the visits of the longest segment in test/largest.sh, which goes from oak to pbl.
test "the longest segment's time is the one that its script expects" {
  crystal = Material.new(38_889)
  departures = [
    ("pbl", 958_149_915 - 1),
    ("obl", 922_049_374),
    ("pal", 637_571_770),
    ("obk", 563_090_657),
    ("pbk", 440_238_510),
    ("pak", 426_774_003),
    ("oal", 199_469_073),
    ("oak", 147_623_993 + 1),
  ]
  expected = departures.sum(((name, count)) => {
    F64(count) * plain.seconds_at(crystal, 230, lattice.site_named(name) else panic("it's a site"))
  })

  expect plain.is_close(5.58522719e-02, expected, 1e-9)
}
