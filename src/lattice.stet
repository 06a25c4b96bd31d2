// The crystal's geometry: a cube of sites that repeats without end in every direction.

pub const side = 16
pub const site_count = side * side * side

pub type Site = Int where 0 <= it < site_count

// How far one position is from another, in hops along each axis. It doesn't wrap at the faces.
pub type Displacement = [Int; 3]

pub table Direction | axis: Int | step: Int {
  east              | 0         | 1
  west              | 0         | -1
  north             | 1         | 1
  south             | 1         | -1
  up                | 2         | 1
  down              | 2         | -1
}

// Returns the site's x, y and z, each from 0 to `side - 1`.
pub fn coordinates(site: Site) -> [Int; 3] {
  [site / (side * side), site / side % side, site % side]
}

pub fn site_at(xyz: [Int; 3]) -> Site { (xyz[0] * side + xyz[1]) * side + xyz[2] }

// A step through one face of the cube comes back in through the opposite face.
pub fn neighbor(site: Site, direction: Direction) -> Site {
  var xyz = coordinates(site)
  xyz[direction.axis] = (xyz[direction.axis] + direction.step).floor_mod(side)
  site_at(xyz)
}

// A site's name is its coordinates as letters, from "aaa" to "ppp".
pub fn name(site: Site) -> Text {
  var letters = ""
  for coordinate in coordinates(site) { letters.push('a' + u8(coordinate)) }
  letters
}

pub fn site_named(letters: Str) -> Site? {
  [x, y, z] = letters.bytes else return none
  xyz = [Int(x) - 'a', Int(y) - 'a', Int(z) - 'a']
  if xyz.all(coordinate => 0 <= coordinate < side) { site_at(xyz) } else { none }
}
