const crystal = Material.new(1)

// Counts the draws that choose each direction, by searching each column for where its hop changes.
fn draws_by_direction(hop_table: HopTable, site: Site) -> List<Int> {
  var draws = List.filled(6, 0)
  for column in 0..8 {
    first = hop_for(hop_table, site, column, 0)
    var low = 0, high = 1 << 29
    while high - low > 1 {
      middle = (low + high) / 2
      if hop_for(hop_table, site, column, middle) == first { low = middle } else { high = middle }
    }

    draws[Int(direction_of(first))] += high
    draws[Int(direction_of(hop_for(hop_table, site, column, (1 << 29) - 1)))] += (1 << 29) - high
  }

  draws
}

fn hop_for(hop_table: HopTable, site: Site, column: Int, height: Int) -> Hop {
  hop_table.next(arriving(site, :down), u32(height * 8 + column))
}

test "at every site, each direction gets exactly its share of the draws" {
  temperature = each(1, 300, 2000, Int.max_value())
  hop_table = HopTable.new(crystal, temperature)
  for site in 0..site_count {
    expect draws_by_direction(hop_table, site) == crystal.chances(site, temperature)
  }
}

const hot = HopTable.new(crystal, 2000)

test "a hop lands on the neighbor in its direction" (site: Site, came: Direction, draw: u32) {
  hop = hot.next(arriving(site, came), draw)
  expect destination(hop) == lattice.neighbor(site, direction_of(hop))
}
