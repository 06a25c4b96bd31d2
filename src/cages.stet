// Numbers the sites cage by cage, so that all that a rattling ion touches is side by side.
import ./lattice { Site, side, site_count }

pub const spots_per_cage = 8
pub const cage_count = site_count / spots_per_cage
const cages_per_side = side / 2

pub type Cage = Int where 0 <= it < cage_count

// A place is a site's cage times 8, plus its spot in that cage. A spot's lowest bit is the parity
// of x + y + z, which every hop flips. So only its other two bits are left to chance.
pub type Place = Int where 0 <= it < site_count

// A place's x, y or z.
pub spec fn coordinate(place: Int, axis: Int) -> Int {
  x = place / 512 * 2 + place / 4 % 2
  y = place / 64 % 8 * 2 + place / 2 % 2
  if axis == 0 { x } else if axis == 1 { y } else { place / 8 % 8 * 2 + (place + x + y) % 2 }
}

pub spec fn is_at(place: Int, site: Int) -> Bool {
  coordinate(place, 0) == site / 256
    and coordinate(place, 1) == site / 16 % 16
    and coordinate(place, 2) == site % 16
}

pub fn place_of(site: Site) -> Place {
  claim is_at(result, site)

  [x, y, z] = lattice.coordinates(site)
  cage = (x / 2 * cages_per_side + y / 2) * cages_per_side + z / 2
  cage * spots_per_cage + x % 2 * 4 + y % 2 * 2 + (x + y + z) % 2
}

pub fn site_at(place: Place) -> Site {
  claim is_at(place, result) and place_of(result) == place

  cage = cage_of(place)
  x = cage / (cages_per_side * cages_per_side) * 2 + place / 4 % 2
  y = cage / cages_per_side % cages_per_side * 2 + place / 2 % 2
  z = cage % cages_per_side * 2 + (place + x + y) % 2
  lattice.site_at([x, y, z])
}

pub fn cage_of(place: Place) -> Cage { place / spots_per_cage }

// Each coordinate is a hexadecimal digit of a site, and only its lowest bit varies within a cage.
pub fn share_a_cage(a: Site, b: Site) -> Bool { (a ^ b) & 0xeee == 0 }
