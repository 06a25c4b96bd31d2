const sample = Material.new(1)

fn cage_of(site: Site) -> List<Int> { lattice.coordinates(site).map(coordinate => coordinate / 2) }

test "a bond is the same from both ends, and only those between cages are high" (site: Site) {
  for (forth, back) in [(Direction.east, Direction.west), (:north, :south), (:up, :down)] {
    other = lattice.neighbor(site, forth)
    barrier = sample.barrier(site, forth)
    expect sample.barrier(other, back) == barrier
    if cage_of(other) == cage_of(site) {
      expect 0.10 <= barrier <= 0.16
    } else {
      expect 0.45 <= barrier <= 0.60
    }
  }
}

test "the chances add up at any temperature" (site: Site, temperature: Kelvin) {
  shares = sample.chances(site, temperature)
  expect shares.sum() == certain and shares.all(share => share >= 0)
}

test "a barrier that's 0.0595 eV higher is ten times less likely at 300 K" {
  var barriers = List.filled(site_count, [0.2; 3])
  barriers[0][0] = 0.2 + 0.059526
  shares = Material { barriers }.chances(0, 300)
  expect (F64(shares[Int(Direction.up)]) / F64(shares[Int(Direction.east)]) - 10.0).abs() < 0.001
}

test "the seed chooses the material" {
  expect Material.new(1) == sample
  expect Material.new(2) != sample
}

test "in the heat, each of a site's six bonds is crossed 10^13 times a second" {
  expect (sample.stay_seconds(0, Int.max_value()) * 6e13 - 1.0).abs() < 1e-12
}
