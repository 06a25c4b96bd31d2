// Chooses a hop with one load and one comparison, by Walker's alias method.
import ./lattice { Direction, Site, site_count }
import ./material { Kelvin, Material, certain }

// Each site has a row of eight equally likely columns, and each column is split between two hops.
const columns = 8
const column_width = certain / columns

// A hop is the index of its destination's row, plus its direction. So the next lookup needs only a
// mask, and one count for each hop gives both the visits and the distance.
pub const hop_limit = site_count * columns
pub type Hop = u16 where it < hop_limit

pub fn arriving(site: Site, direction: Direction) -> Hop { u16(site * columns + Int(direction)) }

pub fn destination(hop: Hop) -> Site { Int(hop) / columns }

pub fn direction_of(hop: Hop) -> Direction { Direction.all[Int(hop) % columns] }

type Column { threshold: u32, below: Hop, above: Hop }

pub type HopTable { cells: List<Column> } where cells.size == hop_limit

pub fn HopTable.new(crystal: Material, temperature: Kelvin) -> HopTable {
  var cells = List<Column>()
  for site in 0..site_count { cells.append(row(site, crystal.chances(site, temperature))) }
  HopTable { cells }
}

// Deals the chances into columns, with no rounding. Each column takes what it can of the rarest
// direction that's left, and is topped up from the commonest.
fn row(site: Site, take chances: List<Int>) -> List<Column> {
  var cells = List<Column>()
  for _ in 0..columns {
    rarest = chances.find_min_by(chance => (chance == 0, chance)) else panic("a site has bonds")
    commonest = chances.find_max_by(chance => chance) else panic("a site has bonds")
    threshold = min(chances[rarest], column_width)
    chances[rarest] -= threshold
    chances[commonest] -= column_width - threshold
    cells.push(Column {
      threshold: u32(threshold),
      below: leaving(site, Direction.all[rarest]),
      above: leaving(site, Direction.all[commonest]),
    })
  }

  cells
}

fn leaving(site: Site, direction: Direction) -> Hop {
  arriving(lattice.neighbor(site, direction), direction)
}

// Returns the hop that follows `last`, for a uniformly random `draw`.
pub inline fn HopTable.next(self, last: Hop, draw: u32) -> Hop {
  cell = @cells[destination(last) * columns + Int(draw % columns)]
  if draw / columns < cell.threshold { cell.below } else { cell.above }
}
