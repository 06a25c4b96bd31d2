import ./hops { Hop }
import ./lattice { Direction }
import ./material { Material }

const crystal = Material.new(1)
const warm = HopTable.new(crystal, 1500)

type ShortLength = Int where 1 <= it <= 300
data SmallOrder { site: Site, number: u16 }

// The plain version lists every hop.
fn plain_path(seed: Int, order: Order, length: Int) -> List<Hop> {
  var rng = random.stream(seed, 1 + order.number * 4096 + order.site)
  var site = order.site, path = List<Hop>()
  for _ in 0..length {
    hop = warm.next(hops.arriving(site, :up), u32(rng.next() >> 32))
    site = lattice.neighbor(site, hops.direction_of(hop))
    path.push(hop)
  }

  path
}

test "a segment sums up the plain path, whatever its walker did before" (
  seed: Int,
  length: ShortLength,
  requests: [SmallOrder; 3],
) {
  var walker = Walker.new(seed, length)
  for request in requests {
    order = Order { site: request.site, number: request.number }
    segment = walker.simulate(warm, order)
    path = plain_path(seed, order, length)
    expect segment.end == hops.destination(path[length - 1])
    expect segment.tallies.flat_map(tally => List.filled(tally.count, tally.hop)).sorted()
      == path.sorted()
  }
}

test "no two orders give the same segment" {
  var walker = Walker.new(1, 200), seen = Set<List<Hop>>()
  for site in 0..4 {
    for number in [0, 1, 2, 4096, max_segments - 1] {
      seen.add(walker.simulate(warm, Order { site, number }).tallies.map(tally => tally.hop))
    }
  }

  expect seen.size == 20
}

// In equilibrium, a site's share of the visits is its share of the rates, which come from the
// barriers alone.
test "an ion that's trapped in a cage visits its sites as Boltzmann says" {
  cage = [0, 1, 16, 17, 256, 257, 272, 273]
  thermal_ev = 0.012926  // at 150 K
  rates = cage.map(site => {
    Direction.all.sum(direction => (-crystal.barrier(site, direction) / thermal_ev).exp())
  })

  var walker = Walker.new(1, 2_000_000)
  segment = walker.simulate(HopTable.new(crystal, 150), Order { site: 0, number: 0 })
  for i, site in cage {
    visits = segment.tallies
      .filter(tally => hops.destination(tally.hop) == site)
      .sum(tally => Int(tally.count))
    expect (F64(visits) / 2e6 - rates[i] / rates.sum()).abs() < 0.005
  }
}
