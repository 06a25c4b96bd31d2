// Says what each of a pack's stages leaves for the next, so that every lane follows one path.
part of pack

spec fn EachLane.has_done(self, lanes: Lanes, lane: Int) -> Bool {
  has_bit(lanes, lane) and not has_bit(@rest, lane)
}

spec fn EachLane.is_within(self, lanes: Lanes) -> Bool {
  every lane in 0..lane_count { has_bit(lanes, lane) or not has_bit(@rest, lane) }
}

// A lane that isn't counted gets no visits, and one that isn't walking gets nothing.
pub spec fn leaves_alone(
  ledgers: [Ledger],
  before: [Ledger],
  walking: Lanes,
  counted: Lanes,
) -> Bool {
  ledgers.size == before.size and every lane, ledger in ledgers {
    (has_bit(counted, lane) or ledger.visits == before[lane].visits)
      and (has_bit(walking, lane) or ledger == before[lane])
  }
}

// Whether the ledger is `before` and then `length` more hops, which go from `start` to `end`.
spec fn goes_on(ledger: Ledger, before: Ledger, start: Int, end: Int, length: Int) -> Bool {
  ledger.path.size == before.path.size + length and every origin: Place {
    if before.has_left(origin, start, counts_end: false) {
      ledger.has_left(origin, end, counts_end: false)
    }
  }
}

spec fn are_two_keys(word: u32, place: Int) -> Bool {
  is_key(u8.wrap(word), place) and is_key(u8.wrap(word >> 8), place + 1)
}

proof fn masked_word_has_keys(word: u32, place: SmallPlace, parity: u32) {
  require parity == if place & 1 == 1 { parity_bit } else { parity_bit << 8 }
  claim are_two_keys((word & columns_and_heights) | parity, place)
}

// Whether the lane's first `count` keys suit an ion that starts the chunk with that parity.
spec fn has_keys(planes: Planes, lane: Lane, parity: Int, count: Int) -> Bool {
  every k in 0..min(count, chunk) { is_key(planes[lane * 2 * plane_size + k], parity + k) }
}

proof fn same_keys(planes: Planes, lane: Lane, parity: Int, other: Int, count: Int) {
  require parity >= 0, other >= 0, parity % 2 == other % 2, has_keys(planes, lane, parity, count)
  claim has_keys(planes, lane, other, count)
}

spec fn Pack.has_keys(self, lane: Lane, limit: Int) -> Bool {
  limit <= chunk and has_keys(@planes, lane, Int(@places[lane]) + @positions[lane], limit)
}

// How many of the block's hops are in the chunk.
spec fn Pack.block_size(self, lane: Lane, limit: Int) -> Int {
  (limit - @positions[lane]).clamp(0, 64)
}

proof fn block_has_keys(pack: Pack, lane: Lane, limit: Int, block: Block) {
  require pack.has_keys(lane, limit)
  require every k, key in block.keys {
    key == pack.planes[lane * 2 * plane_size + pack.positions[lane] + k]
  }

  claim sketch.are_keys(block.keys, pack.places[lane], pack.block_size(lane, limit))
}

spec fn Pack.has_forks(self, lane: Lane, limit: Int) -> Bool {
  sketch.are_forks(@forks[lane], @block_size(lane, limit))
}

// How many hops come before the first that's unsure.
spec fn Pack.sure(self, lane: Lane) -> Int { @unsure[lane].trailing_zeros() }

spec fn Pack.has_trail(self, lane: Lane) -> Bool {
  @sure(lane) < 64 and sketch.is_trail(@trails[lane], @places[lane], @sure(lane) + 1)
}

// Where the ion is before that hop.
spec fn Pack.sure_place(self, lane: Lane) -> Int {
  sketch.place_on(@trails[lane], @places[lane], @sure(lane))
}

proof fn trail_is_sure(trail: Row, stored: Row, place: Place, last: Int, unsure: u64) {
  require 0 <= last < 64, has_bit(unsure, last), sketch.is_trail(trail, place, last + 1)
  require every k in 0..64 { stored[k] == trail[k] }
  claim unsure.trailing_zeros() <= last
    and sketch.is_trail(stored, place, unsure.trailing_zeros() + 1)
}

proof fn taken_is_a_path(trail: Row, place: Place, unsure: u64, taken: u64) {
  spec sure = unsure.trailing_zeros()
  spec path = path_along(trail, place, sure)

  require sure < 64, sketch.is_trail(trail, place, sure + 1), taken == unsure ^ (unsure -% 1)

  claim 0 <= sketch.place_on(trail, place, sure) < lattice.site_count
  claim path.size == sure and paths.rattles(place, path, sketch.place_on(trail, place, sure))
  claim every spot in 0..8 {
    sketch.taken_at(trail, place, taken, spot, 64)
      == paths.visits(path, place / 8 * 8 + spot) + Int(spot == place % 8)
  }

  sketch.trail_is_a_path(trail, place, taken, sure)
}

// Whether the ledger is `before` and then the lane's sure hops.
spec fn Pack.is_counted(self, lane: Lane, ledger: Ledger, before: Ledger) -> Bool {
  ledger.path.size == before.path.size + @sure(lane) and every origin: Place {
    if before.has_left(origin, @places[lane], counts_end: false) {
      ledger.has_left(origin, @sure_place(lane), counts_end: true)
    }
  }
}

proof fn hop_follows_trail(hop_table: HopTable, trail: Row, place: Place, sure: Int, hop: Hop) {
  require 0 <= sure < 64, sketch.is_trail(trail, place, sure + 1)
  require hop_table.cells.get(place / 8 * 64 + trail[sure]) is some(cell)
    and (hop == cell.below or hop == cell.above)

  spec from = sketch.place_on(trail, place, sure)
  claim 0 <= from < lattice.site_count and paths.is_hop(from, hop)
  claim paths.landing(hop) % 2 == (place + sure + 1) % 2

  paths.hops_flip_parity(from, hop)
}

// Whether the lane has made its unsure hop since it was `was`, if it `should` have, or else is
// unchanged.
spec fn Pack.has_hopped(
  self,
  should: Bool,
  lane: Lane,
  ledger: Ledger,
  was: Pack,
  before: Ledger,
) -> Bool {
  if not should {
    return @places[lane] == was.places[lane]
      and @positions[lane] == was.positions[lane]
      and ledger == before
  }

  @positions[lane] == was.positions[lane] + was.sure(lane) + 1
    and @places[lane] % 2 == (was.places[lane] + was.sure(lane) + 1) % 2
    and ledger.visits == before.visits
    and ledger.path.size == before.path.size + 1
    and every origin: Place {
      if before.has_left(origin, was.sure_place(lane), counts_end: true) {
        ledger.has_left(origin, @places[lane], counts_end: false)
      }
    }
}
