// Says what a path through the crystal is, for the claims. The program never keeps one.
import ./cages { Place, coordinate }
import ./hops { Hop, columns }
import ./lattice { side }

// Where the hop lands.
pub spec fn landing(hop: Hop) -> Int { Int(hop) / columns }

// This is 1 if the hop leaves the cube forward along the axis, and -1 if it leaves backward.
pub spec fn lap(hop: Hop, axis: Int) -> Int {
  Int(Int(hop) % columns == 2 * axis) - Int(Int(hop) % columns == 2 * axis + 1)
}

// How far the hop goes along the axis, in a crystal that doesn't wrap.
spec fn stride(from: Int, hop: Hop, axis: Int) -> Int {
  (coordinate(landing(hop), axis) + side * lap(hop, axis) - coordinate(from, axis)).abs()
}

// A hop goes one step, along one axis.
pub spec fn is_hop(from: Int, hop: Hop) -> Bool {
  opaque
  stride(from, hop, 0) + stride(from, hop, 1) + stride(from, hop, 2) == 1
}

pub spec fn end_of(start: Int, path: [Hop]) -> Int {
  if path.size == 0 { start } else { landing(path[path.size - 1]) }
}

// Each hop starts where the last one landed.
pub spec fn leads(start: Int, path: [Hop], end: Int) -> Bool {
  end == end_of(start, path) and every i, hop in path {
    is_hop(if i == 0 { start } else { landing(path[i - 1]) }, hop)
  }
}

pub spec fn visits(path: [Hop], place: Int) -> Int { path.count(hop => landing(hop) == place) }

pub spec fn laps(path: [Hop], axis: Int) -> Int { path.sum(hop => lap(hop, axis)) }

pub proof fn joins(start: Int, first: [Hop], middle: Int, second: [Hop], end: Int) {
  require leads(start, first, middle), leads(middle, second, end)
  claim leads(start, first + second, end)
}
