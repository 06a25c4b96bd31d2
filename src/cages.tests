import ./lattice { Direction }

test "every site has a place of its own" {
  for site in 0..site_count { expect site_at(place_of(site)) == site }
}

test "every hop flips a place's parity, and half of them leave its cage" (site: Site) {
  here = place_of(site)
  around = Direction.all.map(direction => place_of(lattice.neighbor(site, direction)))
  expect around.all(place => place % 2 != here % 2)
  expect around.count(place => cage_of(place) == cage_of(here)) == 3
}

test "sites share a cage if their places do" (site: Site) {
  for other in 0..site_count {
    expect share_a_cage(site, other) == (cage_of(place_of(site)) == cage_of(place_of(other)))
  }
}
