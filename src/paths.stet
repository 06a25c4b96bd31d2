// Says what a path through the crystal is, for the claims. The program never keeps one.
import ./cages { Place, coordinate }
import ./hops { Hop, columns, no_exit }
import ./lattice { side, site_count }

// Where the hop lands.
pub spec fn landing(hop: Hop) -> Int { Int(hop) / columns }

// This is 1 if the hop leaves the cube forward along the axis, and -1 if it leaves backward.
pub spec fn lap(hop: Hop, axis: Int) -> Int {
  Int(Int(hop) % columns == 2 * axis) - Int(Int(hop) % columns == 2 * axis + 1)
}

// How far the hop goes along the axis, in a crystal that doesn't wrap.
spec fn stride(from: Int, hop: Hop, axis: Int) -> Int {
  (coordinate(landing(hop), axis) + side * lap(hop, axis) - coordinate(from, axis)).abs()
}

// A hop goes one step, along one axis.
pub spec fn is_hop(from: Int, hop: Hop) -> Bool {
  opaque
  stride(from, hop, 0) + stride(from, hop, 1) + stride(from, hop, 2) == 1
}

pub spec fn end_of(start: Int, path: [Hop]) -> Int {
  if path.size == 0 { start } else { landing(path[path.size - 1]) }
}

// Each hop starts where the last one landed.
pub spec fn leads(start: Int, path: [Hop], end: Int) -> Bool {
  end == end_of(start, path) and every i, hop in path {
    is_hop(if i == 0 { start } else { landing(path[i - 1]) }, hop)
  }
}

pub spec fn visits(path: [Hop], place: Int) -> Int { path.count(hop => landing(hop) == place) }

pub spec fn laps(path: [Hop], axis: Int) -> Int { path.sum(hop => lap(hop, axis)) }

pub proof fn joins(start: Int, first: [Hop], middle: Int, second: [Hop], end: Int) {
  require leads(start, first, middle), leads(middle, second, end)
  claim leads(start, first + second, end)
}

// An ion rattles if its path never leaves its cage.
pub spec fn rattles(start: Int, path: [Hop], end: Int) -> Bool {
  leads(start, path, end) and every hop in path {
    landing(hop) / 8 == start / 8 and Int(hop) % columns == no_exit
  }
}

// The same, with its visits to each spot of that cage.
pub spec fn rattles_with(start: Int, path: [Hop], end: Int, counts: [u32; 8]) -> Bool {
  rattles(start, path, end)
    and every spot, count in counts { count == visits(path, start / 8 * 8 + spot) }
}

// The same, but its start counts too.
pub spec fn rattles_from(start: Int, path: [Hop], end: Int, counts: [u32; 8]) -> Bool {
  rattles(start, path, end) and every spot, count in counts {
    count == visits(path, start / 8 * 8 + spot) + Int(spot == start % 8)
  }
}

pub proof fn rattling_is_all_in_its_cage(start: Place, path: [Hop], end: Int) {
  require rattles(start, path, end)

  spec first = start / 8 * 8
  claim every place: Place { place / 8 == start / 8 or visits(path, place) == 0 }
  claim every axis in 0..3 { laps(path, axis) == 0 }
  claim path.size
    == visits(path, first)
      + visits(path, first + 1)
      + visits(path, first + 2)
      + visits(path, first + 3)
      + visits(path, first + 4)
      + visits(path, first + 5)
      + visits(path, first + 6)
      + visits(path, first + 7)
}

// Whether a hop could join the two, going only by the parities of x and y, which can't both change.
pub spec fn is_near(from: Int, to: Int) -> Bool {
  from / 2 % 2 == to / 2 % 2 or from / 4 % 2 == to / 4 % 2
}

pub proof fn hops_are_near(from: Place, hop: Hop) {
  require is_hop(from, hop)
  claim is_near(from, landing(hop))
}

pub proof fn hops_flip_parity(from: Place, hop: Hop) {
  require is_hop(from, hop)
  claim landing(hop) % 2 != from % 2
}

pub spec fn hop_to(place: Int) -> Hop { u16(place.floor_mod(site_count) * columns + no_exit) }

pub proof fn near_spots_are_neighbors(from: Place, to: Place) {
  require from / 8 == to / 8, from % 2 != to % 2, is_near(from, to)
  claim is_hop(from, hop_to(to))

  prove landing(hop_to(to)) == to and every axis in 0..3 { lap(hop_to(to), axis) == 0 }
  prove from / 64 == to / 64 and from / 512 == to / 512
  prove is_hop(from, hop_to(to)) by { cases from % 8, to % 8 }
}
