import ./command { Options }

const crystal = Material.new(1)

// Counts the draws that choose each direction, by searching each column for where its hop changes.
fn draws_by_direction(hop_table: HopTable, site: Site) -> List<Int> {
  var draws = List.filled(6, 0)
  for column in 0..8 {
    first = hop_for(hop_table, site, column, 0)
    last = hop_for(hop_table, site, column, (1 << 29) - 1)
    var low = 0, high = 1 << 29
    while high - low > 1 {
      middle = (low + high) / 2
      if hop_for(hop_table, site, column, middle) == first { low = middle } else { high = middle }
    }

    draws[Int(direction_of(site, first))] += high
    draws[Int(direction_of(site, last))] += (1 << 29) - high
  }

  draws
}

fn direction_of(site: Site, hop: Hop) -> Direction {
  end = cages.site_at(destination(hop))
  Direction.all.first_where(direction => lattice.neighbor(site, direction) == end)
    else panic("a hop has to land on a neighbor")
}

fn hop_for(hop_table: HopTable, site: Site, column: Int, height: Int) -> Hop {
  hop_table.next(arriving(cages.place_of(site)), u32(height * 8 + column))
}

test "at every site, each direction gets exactly its share of the draws" {
  temperature = each(1, 300, 2000, Int.max_value())
  hop_table = HopTable.new(crystal, temperature)
  for site in 0..site_count {
    expect draws_by_direction(hop_table, site) == crystal.chances(site, temperature)
  }
}

const hot = HopTable.new(crystal, 2000)

test "a hop lands on a neighbor, and says if it left the cube" (last: Hop, draw: u32) {
  site = cages.site_at(destination(last))
  hop = hot.next(last, draw)
  direction = direction_of(site, hop)
  from = lattice.coordinates(site)[direction.axis]
  to = lattice.coordinates(cages.site_at(destination(hop)))[direction.axis]
  expect exit_of(hop) == if (to - from).abs() == 1 { no_exit } else { Int(direction) }
}

test "the hotter the ion, the sooner it leaves its cage" {
  expect HopTable.new(crystal, 1).mean_hops_in_cage() == F64.infinity()
  expect 800.0 < HopTable.new(crystal, 650).mean_hops_in_cage() < 1200.0
  expect (HopTable.new(crystal, Int.max_value()).mean_hops_in_cage() - 2.0).abs() < 0.001
}

// For each cage, the hop table's chance of escape, as a multiple of what the barriers give. In
// equilibrium, the ion is at each of a cage's sites in proportion to the sum of that site's rates.
fn escape_ratios(seed: Int, temperature: Kelvin) -> List<F64> {
  seeded = Material.new(seed)
  hop_table = HopTable.new(seeded, temperature)
  thermal_ev = 8.617333262e-5 * F64(temperature)
  List.filled_by(cages.cage_count, cage => {
    var by_table = 0.0, by_barriers = 0.0
    for place in cage * cages.spots_per_cage..(cage + 1) * cages.spots_per_cage {
      site = cages.site_at(place)
      var all_rates = 0.0
      for direction in Direction.all {
        rate = (-seeded.barrier(site, direction) / thermal_ev).exp()
        all_rates += rate
        if not cages.share_a_cage(site, lattice.neighbor(site, direction)) { by_barriers += rate }
      }

      by_table += all_rates * escape_chance(hop_table, place)
    }

    by_table / by_barriers
  })
}

fn escape_chance(hop_table: HopTable, place: Place) -> F64 {
  var draws = 0
  for cell in hop_table.cells[place * columns..(place + 1) * columns] {
    if escapes(place, cell.below) { draws += cell.threshold }
    if escapes(place, cell.above) { draws += column_width - cell.threshold }
  }

  F64(draws) / F64(material.certain)
}

fn escapes(from: Place, hop: Hop) -> Bool { cages.cage_of(destination(hop)) != cages.cage_of(from) }

test "with any options that are accepted, the ion leaves each cage about as often as it should" (
  options: Options,
) {
  for ratio in escape_ratios(options.seed, options.temperature) { expect 0.5 < ratio < 2.0 }
}

test "at 230 K, the worst cage is as far off as README.md says" {
  (seed, percent) = each((1, "4.3"), (38_889, "39.1"))
  worst = escape_ratios(seed, 230).map(ratio => (ratio - 1.0).abs()).max_by(error => error)
  expect worst.map(error => (100.0 * error).to_fixed(1)) == percent
}
