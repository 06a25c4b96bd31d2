// A coarse copy of the hop table, in which a cage is four rows of bytes. It only looks at a draw's
// column and its top byte, or height, and says where those aren't enough to be sure of the hop.
//
// With it, one core works out 64 hops of one ion at a time. Each hop depends on the last, but
// parity leaves only four spots where the ion could be. So every hop is tried from all four, and
// the ion's own trail is picked out afterward.
part proofs/sketch

import masks
import ./cages { Place, cage_count, spots_per_cage }
import ./hops { Column, Hop, HopTable, column_width, columns }
import ./paths
import ./rows { Row }

// A row is indexed by a spot times 8, plus a column. So the column is in bits 0 to 2, the spot's
// parity in bit 3, and its other two bits, the "state", in bits 4 and 5.
pub const parity_bit = 8
const state_bits = 48

// The offsets of a cage's rows.
const highs = 0  // A height above this takes the column's second hop.
const lows = 64  // A height from this to the high one may leave the cage, or is too close to call.
const nexts = 128  // The state after the hop, with a row for each parity. See `second_hop`.
const cage_size = 256

// A row of next states is for one parity, so half of its entries are free to hold the second hops.
const second_hop = 8

pub type Sketch { bytes: List<u8> } where bytes.size == cage_count * cage_size
  // Each next state is one that a hop could reach.
  claim every at, next in @bytes { is_fit(at, next, hops.hop_limit) }

pub fn Sketch.new(hop_table: HopTable) -> Sketch {
  var bytes = List.filled(cage_count * cage_size, u8(0))
  for i, cell in hop_table.cells {
    invariant every at, next in bytes { is_fit(at, next, i) }

    place = i / columns
    (base, index) = (base_of(place), i % 64)
    next_row = base + nexts + place % 2 * 64
    (below, above) = destinations(cell)
    proof cell_has_two_entries(i)
    proof states_follow(i, cell, below)
    proof states_follow(i, cell, above)
    (bytes[base + lows + index], bytes[base + highs + index]) = unsure_heights(place, cell)
    bytes[next_row + index] = state_of(below)
    bytes[next_row + (index + second_hop) % 64] = state_of(above)
  }

  Sketch { bytes }
}

inline fn base_of(place: Place) -> Int { cages.cage_of(place) * cage_size }

inline fn state_of(place: Place) -> u8 { u8(place % spots_per_cage / 2 * 16) }

// A column that isn't really split has the same place twice.
fn destinations(cell: Column) -> (Place, Place) {
  (below, above) = (hops.destination(cell.below), hops.destination(cell.above))
  (
    if cell.threshold == 0 { above } else { below },
    if cell.threshold == column_width { below } else { above },
  )
}

// Returns the lowest and the highest. If there are none, the lowest is above the highest.
fn unsure_heights(place: Place, cell: Column) -> (u8, u8) {
  (below, above) = destinations(cell)
  if cages.cage_of(above) != cages.cage_of(place) { return (0, 255) }
  if below == above { return (255, 0) }
  split = u8(cell.threshold / (column_width / 256))
  (if cages.cage_of(below) == cages.cage_of(place) { split } else { 0 }, split)
}

// A block is an ion's next 64 draws. Each of `keys` is a draw's column, plus `parity_bit` if the
// ion will be on an odd spot by then.
pub data Block { keys: Row, heights: Row }

// A block is 16 groups of four hops. A fork is a group and a state that it might start in, numbered
// as the state's bits plus the group. There's a row for each hop of a group, which says what fork
// each fork has become. The last row leads to the next group.
pub const forks_size = 4 * 64

// Tries each group's hops from every state. `place` is where the block starts.
pub inline fn Sketch.try_forks(self, place: Place, block: Block, edit forks: [u8]) {
  require forks.size == forks_size
  claim every count in 0..=64 {
    if are_keys(block.keys, place, count) { are_forks(forks, count) }
  }

  high = rows.load(@bytes, base_of(place) + highs)
  var reached = [u8(0); 64]
  for hop in 0..4 {
    invariant hop == 0 or every k in 0..64 { reached[k] == forks[(hop - 1) * 64 + k] }
    invariant every earlier in 0..hop, k in 0..64 {
      is_fork(forks, earlier, k, is_key(block.keys[k % 16 * 4 + earlier], place + earlier))
    }

    next = @try_hop(place, block, high, hop)
    if hop == 0 { reached = next } else { reached = rows.look_up(next, reached) }
    rows.store(edit forks, hop * 64, reached)
  }
}

// Returns what each fork becomes by this one hop of its group.
inline fn Sketch.try_hop(self, place: Place, block: Block, high: Row, hop: Int) -> Row {
  require 0 <= hop < 4
  claim every k, fork in result {
    fork < 64
      and Int(fork) % 16 == (k + hop / 3) % 16
      and (may_follow(k, fork) or not is_key(block.keys[k % 16 * 4 + hop], place + hop))
  }

  var indexes = [u8(0); 64], heights = [u8(0); 64]
  for k in 0..64 { indexes[k] = block.keys[k % 16 * 4 + hop] }
  for k in 0..64 { indexes[k] |= u8(k & state_bits) }
  for k in 0..64 { heights[k] = block.heights[k % 16 * 4 + hop] }
  splits = rows.look_up(high, indexes)
  for k in 0..64 {
    indexes[k] +%= if heights[k] > splits[k] { second_hop } else { 0 }
  }

  next_row = rows.load(@bytes, base_of(place) + nexts + ((place ^ hop) & 1) * 64)
  var next = rows.look_up(next_row, indexes)
  spec states = next
  for k in 0..64 { next[k] |= u8((k + hop / 3) % 16) }
  prove every k, fork in next {
    fork < 64
      and Int(fork) % 16 == (k + hop / 3) % 16
      and (may_follow(k, fork) or not is_key(block.keys[k % 16 * 4 + hop], place + hop))
  } by {
    entry_follows(place, hop, k, block.keys[k % 16 * 4 + hop], indexes[k], states[k])
  }

  next
}

// Returns the ion's trail, which is the index of its spot and column before each hop. That's right
// up to and including the first hop that's unsure.
pub inline fn follow_forks(place: Place, block: Block, forks: [u8]) -> Row {
  require forks.size == forks_size
  claim every count in 1..=64 {
    if are_keys(block.keys, place, count) and are_forks(forks, count) {
      is_trail(result, place, count)
    }
  }

  starts = group_starts(rows.load(forks, 3 * 64), state_of(place))
  var trail = copy starts
  for hop in 1..4 {
    invariant every k in 0..64 {
      trail[k] == if k % 4 < hop { fork_at(forks, starts[k], k % 4) } else { starts[k] }
    }

    reached = rows.look_up(rows.load(forks, (hop - 1) * 64), starts)
    for k in 0..64 {
      trail[k] = if k % 4 == hop { reached[k] } else { trail[k] }
    }
  }

  for k in 0..64 { trail[k] = (trail[k] & state_bits) | block.keys[k] }
  prove every count in 1..=64 {
    if are_keys(block.keys, place, count) and are_forks(forks, count) {
      is_trail(trail, place, count)
    }
  } by {
    forks_make_a_trail(forks, place, block.keys, starts, trail, count)
  }

  trail
}

// Hop k gets to the start of its group by leaps of 1, 2, 4 and 8 groups.
inline fn group_starts(next_group: Row, first: u8) -> Row {
  claim every k, start in result { start == after_groups(next_group, first, k / 4) }

  var leap = copy next_group, starts = rows.of_words([u32(first) * 0x0101_0101; 16])
  for bit in 2..6 {
    invariant every fork: u8 {
      leap[fork & 63] == after_groups(next_group, fork, 1 << (bit - 2))
    }

    invariant every k, start in starts {
      start == after_groups(next_group, first, groups_by(k, bit))
    }

    landed = rows.look_up(leap, starts)
    for k in 0..64 {
      starts[k] = if (k >> bit) & 1 == 1 { landed[k] } else { starts[k] }
    }

    prove every k, start in starts {
      start == after_groups(next_group, first, groups_by(k, bit + 1))
    } by {
      one_more_bit(k, bit)
      leaps_add(next_group, first, groups_by(k, bit), 1 << (bit - 2))
    }

    leap = rows.look_up(leap, leap)
    prove every fork: u8 {
      leap[fork & 63] == after_groups(next_group, fork, 1 << (bit - 1))
    } by {
      leaps_add(next_group, fork, 1 << (bit - 2), 1 << (bit - 2))
    }
  }

  starts
}

// Returns a bit for each hop of a trail that only the hop table can decide.
pub inline fn Sketch.unsure_hops(self, place: Place, block: Block, trail: Row) -> u64 {
  high = rows.look_up(rows.load(@bytes, base_of(place) + highs), trail)
  low = rows.look_up(rows.load(@bytes, base_of(place) + lows), trail)
  var unsure: u64 = 0
  for k in 0..64 {
    is_unsure = (low[k] <= block.heights[k]) & (block.heights[k] <= high[k])
    unsure |= if is_unsure { u64(1) << k } else { 0 }
  }

  unsure
}

// Whether the first `count` keys have the parities that an ion from `place` will have.
pub spec fn are_keys(keys: Row, place: Int, count: Int) -> Bool {
  every k, key in keys { k >= count or is_key(key, place + k) }
}

pub spec fn is_key(key: u8, parity: Int) -> Bool { key / parity_bit == parity % 2 }

// Where the ion is before hop k.
pub spec fn place_on(trail: Row, place: Place, k: Int) -> Int {
  place / 8 * 8 + Int(trail.get(k) else 0) / 8
}

// Whether the trail starts at `place`, and its first `count` spots are each next to the last.
pub spec fn is_trail(trail: Row, place: Place, count: Int) -> Bool {
  opaque
  place_on(trail, place, 0) == place and every k, index in trail {
    k >= count
      or (index < 64
        and index / 8 % 2 == (place + k) % 2
        and (k == 0 or may_follow(trail[k - 1], index)))
  }
}

// The hops that take the ion to where it is before hop k.
pub spec fn path_along(trail: Row, place: Place, k: Int) -> [Hop] {
  if k <= 0 {
    []
  } else {
    path_along(trail, place, k - 1) + [paths.hop_to(place_on(trail, place, k))]
  }
}

// Counts a trail's spots, at the hops that have a bit in `taken`.
pub inline fn count_spots(place: Place, trail: Row, taken: u64) -> [u32; spots_per_cage] {
  claim every spot, count in result { count == taken_at(trail, place, taken, spot, 64) }

  // Each of these has one of the spot's bits, for every hop.
  odd = u64(0xaaaa_aaaa_aaaa_aaaa) >> (place & 1)
  middle = masks.bitmask_x64(k => trail[k] & 16 != 0)
  top = masks.bitmask_x64(k => trail[k] & 32 != 0)
  flip = [u64.max_value(), 0]
  var wide = [u64(0); spots_per_cage], counts = [u32(0); spots_per_cage]
  for k in 0..spots_per_cage {
    invariant every spot in 0..k { wide[spot] == taken_at(trail, place, taken, spot, 64) }

    here = (odd ^ flip[k % 2]) & (middle ^ flip[k / 2 % 2]) & (top ^ flip[k / 4])
    proof mask_counts(trail, place, taken, k, odd, middle, top, here)
    wide[k] = u64((here & taken).count_ones())
  }

  for k in 0..spots_per_cage { counts[k] = u32(wide[k]) }
  counts
}
