import ./lattice { Direction, Site }
import ./ledger { Tally }
import ./material { Material }
import ./plain

const crystal = Material.new(1)
const warm = HopTable.new(crystal, 1500)

type ShortLength = Int where 1 <= it <= 300
data SmallOrder { site: Site, number: u16 }

// The plain version lists the site after every hop.
fn plain_path(luck: Int, order: Order, length: Int) -> List<Site> {
  var rng = random.stream(luck, 1 + order.number * 4096 + order.site)
  var site = order.site, path = List<Site>()
  for _ in 0..length {
    hop = warm.next(hops.arriving(cages.place_of(site)), u32(rng.next() >> 32))
    site = cages.site_at(hops.destination(hop))
    path.push(site)
  }

  path
}

fn plain_displacement(start: Site, path: [Site]) -> [Int; 3] {
  var moved = [0; 3], site = start
  for next in path {
    direction = Direction.all.first_where(direction => lattice.neighbor(site, direction) == next)
      else panic("the path jumps")
    moved[direction.axis] += direction.step
    site = next
  }

  moved
}

test "a segment sums up the plain path, whatever its walker did before" (
  luck: Int,
  length: ShortLength,
  requests: [SmallOrder; 3],
) {
  var walker = Walker.new(luck, length)
  for request in requests {
    order = widened(request)
    history = plain.history_of(order.site, walker.simulate(warm, order))
    path = plain_path(luck, order, length)
    expect history.end == path[length - 1]
    expect history.displacement() == plain_displacement(order.site, path)
    expect history.totals.hop_count() == length
    expect path.all(site => history.totals.visits(site) == path.count(other => other == site))
  }
}

test "no two orders give the same segment" {
  var walker = Walker.new(1, 200), seen = List<List<Tally>>()
  for site in 0..4 {
    for number in [0, 1, 2, 4096, max_segments - 1] {
      seen.push_unique(walker.simulate(warm, Order { site, number }).1.tallies)
    }
  }

  expect seen.size == 20
}

// In equilibrium, a site's share of the visits is its share of the rates, which come from the
// barriers alone.
test "an ion that's trapped in a cage visits its sites as Boltzmann says" {
  cage = [0, 1, 16, 17, 256, 257, 272, 273]
  thermal_ev = 0.012926  // at 150 K
  rates = cage.map(site => {
    Direction.all.sum(direction => (-crystal.barrier(site, direction) / thermal_ev).exp())
  })

  var walker = Walker.new(1, 2_000_000)
  segment = walker.simulate(HopTable.new(crystal, 150), Order { site: 0, number: 0 })
  for i, site in cage {
    visits = plain.history_of(0, segment).totals.visits(site)
    expect (F64(visits) / 2e6 - rates[i] / rates.sum()).abs() < 0.005
  }
}

const warm_sketch = Sketch.new(warm)

type FewOrders = List<SmallOrder> where it.size <= 20

test "packs fill a tray as going hop by hop does, whatever they did before" (
  luck: Int,
  length: ShortLength,
  trays: [(FewOrders, FewOrders); 2],
) {
  var packed = Walker.new(luck, length), single = Walker.new(luck, length)
  for (orders, scouts) in trays {
    var tray = Tray { orders: orders.map(widened), scouts: scouts.map(widened) }
    var expected = copy tray
    packed.work_on(warm, :in_packs(warm_sketch), edit tray)
    single.work_on(warm, :hop_by_hop, edit expected)
    expect tray == expected and packed.shelf.slots == single.shelf.slots
  }
}

fn widened(order: SmallOrder) -> Order { Order { site: order.site, number: order.number } }

const tepid = HopTable.new(crystal, 650)

// These sites are in two cages, and have both parities.
type NearSite = Int where 0 <= it < 4
type ManyOrders = List<(NearSite, u8)> where it.size <= 40

test "swarms fill a tray as going hop by hop does" (
  luck: Int,
  length: ShortLength,
  orders: ManyOrders,
  scouts: ManyOrders,
) {
  var tray = Tray {
    orders: orders.map(((site, number)) => Order { site: site ^ (Int(number) % 2 * 256), number }),
    scouts: scouts.map(((site, number)) => Order { site, number }),
  }

  var expected = copy tray, swarming = Walker.new(luck, length), single = Walker.new(luck, length)
  swarming.work_on(tepid, :in_swarms, edit tray)
  single.work_on(tepid, :hop_by_hop, edit expected)
  expect tray == expected and swarming.shelf.slots == single.shelf.slots
}
