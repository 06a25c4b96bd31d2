// Chooses a hop with one load and one comparison, by Walker's alias method.
import ./cages { Place }
import ./lattice { Direction, Site, site_count }
import ./material { Kelvin, Material, certain }
import ./paths { is_hop }

// Each place has a row of eight equally likely columns, and each column is split between two hops.
pub const columns = 8
pub const column_width = certain / columns

// A hop is the index of its destination's row, so the next lookup needs only a mask. Its low bits
// say through which face it left the cube, as a Direction's position, or else are `no_exit`.
pub const hop_limit = site_count * columns
pub type Hop = u16 where it < hop_limit

pub const no_exit = 7

pub fn arriving(place: Place) -> Hop { u16(place * columns + no_exit) }

pub fn leaving(site: Site, direction: Direction) -> Hop {
  claim every from in 0..site_count {
    if cages.is_at(from, site) { is_hop(from, result) }
  }

  place = cages.place_of(lattice.neighbor(site, direction))
  is_exit = not (0 <= lattice.coordinates(site)[direction.axis] + direction.step < lattice.side)
  if is_exit { u16(place * columns + Int(direction)) } else { arriving(place) }
}

pub fn destination(hop: Hop) -> Place { Int(hop) / columns }

pub fn exit_of(hop: Hop) -> Int { Int(hop) % columns }

pub data Column { threshold: u32, below: Hop, above: Hop }

pub type HopTable { pub readonly cells: List<Column> } where cells.size == hop_limit
  // Whatever is drawn, the ion goes to a neighbor.
  claim every i, cell in @cells { cell.starts_at(i / columns) }

pub spec fn Column.starts_at(self, place: Int) -> Bool {
  is_hop(place, @below) and is_hop(place, @above)
}

pub fn HopTable.new(crystal: Material, temperature: Kelvin) -> HopTable {
  var cells = List<Column>()
  for place in 0..site_count {
    invariant cells.size == place * columns

    site = cages.site_at(place)
    cells.append(row(site, crystal.chances(site, temperature)))
  }

  HopTable { cells }
}

// Deals the chances into columns, with no rounding. Each column takes what it can of the rarest
// direction that's left, and is topped up from the commonest.
fn row(site: Site, take chances: List<Int>) -> List<Column> {
  claim result.size == columns
  claim every from in 0..site_count {
    if cages.is_at(from, site) {
      every cell in result { cell.starts_at(from) }
    }
  }

  var cells = List<Column>()
  for _ in 0..columns {
    rarest = chances.find_min_by(chance => (chance == 0, chance)) else panic("a site has bonds")
    commonest = chances.find_max_by(chance => chance) else panic("a site has bonds")
    threshold = min(chances[rarest], column_width)
    chances[rarest] -= threshold
    chances[commonest] -= column_width - threshold
    cells.push(Column {
      threshold: u32(threshold),
      below: leaving(site, Direction.all[rarest]),
      above: leaving(site, Direction.all[commonest]),
    })
  }

  cells
}

// About how many hops the ion makes in a cage before it leaves. It's infinite if it never does.
pub fn HopTable.mean_hops_in_cage(self) -> F64 {
  var escapes = 0
  for i, cell in @cells {
    cage = cages.cage_of(i / columns)
    if cages.cage_of(destination(cell.below)) != cage { escapes += cell.threshold }
    if cages.cage_of(destination(cell.above)) != cage { escapes += column_width - cell.threshold }
  }

  F64(site_count * certain) / F64(escapes)
}

// Returns the hop that follows `last`, for a uniformly random `draw`.
pub inline fn HopTable.next(self, last: Hop, draw: u32) -> Hop {
  claim is_hop(destination(last), result)

  @cells[destination(last) * columns + Int(draw % columns)].choose(draw)
}

pub inline fn Column.choose(self, draw: u32) -> Hop {
  if draw / columns < @threshold { @below } else { @above }
}
