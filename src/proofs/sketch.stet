// Shows that a trail never jumps, and that counting its spots counts its path.
part of sketch

// Two indexes differ in at most one bit of their states.
spec fn may_follow(last: Int, next: Int) -> Bool {
  last / 16 % 2 == next / 16 % 2 or last / 32 % 2 == next / 32 % 2
}

// The cell of the hop table that a byte in a row of next states comes from.
spec fn cell_for(at: Int) -> Int {
  is_first_hop = at / 8 % 2 == at / 64 % 2
  at / cage_size * 64 + if is_first_hop { at % 64 } else { (at + 64 - second_hop) % 64 }
}

spec fn is_state(byte: u8) -> Bool { byte < 64 and byte % 16 == 0 }

// Whether the byte is right for a sketch that has been made from that many cells.
spec fn is_fit(at: Int, byte: u8, cells: Int) -> Bool {
  at % cage_size < nexts
    or (is_state(byte) and (cell_for(at) >= cells or may_follow(cell_for(at), byte)))
}

proof fn cell_has_two_entries(i: Int) {
  require 0 <= i < hops.hop_limit

  spec row = i / 64 * cage_size + nexts + i / columns % 2 * 64
  claim every at in 0..cage_count * cage_size {
    (at % cage_size >= nexts and cell_for(at) == i)
      == (at == row + i % 64 or at == row + (i % 64 + second_hop) % 64)
  }
}

proof fn states_follow(i: Int, cell: Column, to: Place) {
  require 0 <= i < hops.hop_limit, cell.starts_at(i / columns)
  require to == paths.landing(cell.below) or to == paths.landing(cell.above)
  claim is_state(state_of(to)) and may_follow(i, state_of(to))

  paths.hops_are_near(i / columns, cell.below)
  paths.hops_are_near(i / columns, cell.above)
}

proof fn entry_follows(place: Place, hop: Int, k: Int, key: u8, index: u8, state: u8) {
  require 0 <= hop < 4, 0 <= k < 64
  require index == key | u8(k & state_bits) or index == (key | u8(k & state_bits)) +% second_hop

  spec at = base_of(place) + nexts + ((place ^ hop) & 1) * 64 + Int(index & 63)

  require is_fit(at, state, hops.hop_limit)

  spec fork = state | u8((k + hop / 3) % 16)
  claim fork < 64 and Int(fork) % 16 == (k + hop / 3) % 16
  claim may_follow(k, fork) or not is_key(key, place + hop)
}

// Where a group that starts at `fork` is, after that many of its hops.
spec fn fork_at(forks: [u8], fork: Int, hop_count: Int) -> Int {
  if hop_count <= 0 { fork } else { Int(forks.get((hop_count - 1) * 64 + fork % 64) else 0) }
}

// Whether fork k's entry for this hop is in the right group, and follows the last if it `is_real`.
spec fn is_fork(forks: [u8], hop: Int, k: Int, is_real: Bool) -> Bool {
  fork = fork_at(forks, k, hop + 1)
  fork < 64
    and fork % 16 == (k + hop / 3) % 16
    and (not is_real or may_follow(fork_at(forks, k, hop), fork))
}

// Whether they're right for the first `count` hops of a block.
pub spec fn are_forks(forks: [u8], count: Int) -> Bool {
  opaque
  every hop in 0..4, k in 0..64 { is_fork(forks, hop, k, k % 16 * 4 + hop < count) }
}

spec fn after_groups(next_group: Row, fork: u8, groups: Int) -> u8 {
  if groups <= 0 { fork } else { next_group[after_groups(next_group, fork, groups - 1) & 63] }
}

proof fn leaps_add(next_group: Row, fork: u8, first: Int, second: Int) {
  require first >= 0, second >= 0
  claim after_groups(next_group, after_groups(next_group, fork, first), second)
    == after_groups(next_group, fork, first + second)
}

// How many groups the bits of k below this one stand for.
spec fn groups_by(k: Int, bit: Int) -> Int {
  k / 4
    % if bit <= 2 {
      1
    } else if bit == 3 {
      2
    } else if bit == 4 {
      4
    } else if bit == 5 {
      8
    } else {
      16
    }
}

proof fn one_more_bit(k: Int, bit: Int) {
  require 0 <= k < 64, 2 <= bit < 6
  claim groups_by(k, bit) >= 0
  claim groups_by(k, bit + 1)
    == groups_by(k, bit) + if (k >> bit) & 1 == 1 { 1 << (bit - 2) } else { 0 }
}

proof fn starts_are_in_their_groups(
  forks: [u8],
  count: Int,
  next_group: Row,
  first: u8,
  group: Int,
) {
  require are_forks(forks, count), is_state(first), 0 <= group < 16
  require every k, fork in next_group { fork == fork_at(forks, k, 4) }
  claim after_groups(next_group, first, group) < 64
    and Int(after_groups(next_group, first, group)) % 16 == group

  if group > 0 {
    starts_are_in_their_groups(forks, count, next_group, first, group - 1)
  }
}

proof fn forks_make_a_trail(
  forks: [u8],
  place: Place,
  keys: Row,
  starts: Row,
  trail: Row,
  count: Int,
) {
  require forks.size == forks_size,
    1 <= count <= 64,
    are_keys(keys, place, count),
    are_forks(forks, count)

  spec next_group = rows.load(forks, 3 * 64)

  require every k, start in starts { start == after_groups(next_group, state_of(place), k / 4) }
  require every k, index in trail {
    index == (u8(fork_at(forks, starts[k], k % 4)) & state_bits) | keys[k]
  }

  claim is_trail(trail, place, count)

  prove every k in 0..count {
    trail[k] < 64
      and trail[k] / 8 % 2 == (place + k) % 2
      and trail[k] / 16 == fork_at(forks, starts[k], k % 4) / 16 % 4
  } by {
    index_has_both(u8(fork_at(forks, starts[k], k % 4)), keys[k], place + k)
  }

  prove every k in 0..count - 1 { may_follow(trail[k], trail[k + 1]) } by {
    starts_are_in_their_groups(forks, count, next_group, state_of(place), k / 4)
    prove is_fork(forks, k % 4, starts[k], true)
    prove fork_at(forks, starts[k + 1], (k + 1) % 4) == fork_at(forks, starts[k], k % 4 + 1)
  }
}

proof fn index_has_both(fork: u8, key: u8, parity: Int) {
  require parity >= 0, is_key(key, parity)

  spec index = (fork & state_bits) | key
  claim index < 64 and index / 8 % 2 == parity % 2 and index / 16 == fork / 16 % 4
}

// How many of the first `count` hops are taken, and start from the spot.
pub spec fn taken_at(trail: Row, place: Place, taken: u64, spot: Int, count: Int) -> Int {
  if count <= 0 { return 0 }
  k = count - 1
  is_here = Int(trail.get(k) else 0) / 16 % 4 * 2 + (place + k) % 2 == spot
  taken_at(trail, place, taken, spot, k) + Int(has_bit(taken, k) and is_here)
}

proof fn mask_counts(
  trail: Row,
  place: Place,
  taken: u64,
  spot: Int,
  odd: u64,
  middle: u64,
  top: u64,
  here: u64,
) {
  require 0 <= spot < spots_per_cage, odd == u64(0xaaaa_aaaa_aaaa_aaaa) >> (place & 1)
  require every k, index in trail {
    has_bit(middle, k) == (index & 16 != 0) and has_bit(top, k) == (index & 32 != 0)
  }

  spec flip = [u64.max_value(), 0]

  require here == (odd ^ flip[spot % 2]) & (middle ^ flip[spot / 2 % 2]) & (top ^ flip[spot / 4])

  claim (here & taken).count_ones() == taken_at(trail, place, taken, spot, 64)

  prove every k in 0..64 {
    has_bit(here & taken, k)
      == (has_bit(taken, k) and Int(trail[k]) / 16 % 4 * 2 + (place + k) % 2 == spot)
  } by {
    bit_is_the_spot(place, trail[k], k, spot, odd, middle, top, taken)
  }

  prove every count in 0..=64 {
    ones_below(here & taken, count) == taken_at(trail, place, taken, spot, count)
  } by {
    if count > 0 { one_more_one(here & taken, count - 1) }
  }
}

proof fn bit_is_the_spot(
  place: Place,
  index: u8,
  k: Int,
  spot: Int,
  odd: u64,
  middle: u64,
  top: u64,
  taken: u64,
) {
  require 0 <= k < 64, 0 <= spot < spots_per_cage, odd == u64(0xaaaa_aaaa_aaaa_aaaa) >> (place & 1)
  require has_bit(middle, k) == (index & 16 != 0), has_bit(top, k) == (index & 32 != 0)

  spec flip = [u64.max_value(), 0]
  spec here = (odd ^ flip[spot % 2]) & (middle ^ flip[spot / 2 % 2]) & (top ^ flip[spot / 4])
  claim has_bit(here & taken, k)
      == (has_bit(taken, k) and Int(index) / 16 % 4 * 2 + (place + k) % 2 == spot) by {
    cases spot
  }
}

spec fn ones_below(word: u64, count: Int) -> Int {
  opaque
  if count >= 64 {
    word.count_ones()
  } else if count <= 0 {
    0
  } else {
    (word <<% (64 - count)).count_ones()
  }
}

proof fn one_more_one(word: u64, k: Int) {
  require 0 <= k < 64
  claim ones_below(word, k + 1) == ones_below(word, k) + Int(has_bit(word, k))
}

// A trail that's taken up to hop `last` is a path, and its spots are the start and that path's
// visits.
pub proof fn trail_is_a_path(trail: Row, place: Place, taken: u64, last: Int) {
  require 0 <= last < 64, is_trail(trail, place, last + 1)
  require every k in 0..64 { has_bit(taken, k) == (k <= last) }

  spec path = path_along(trail, place, last)
  claim path.size == last and paths.rattles(place, path, place_on(trail, place, last))
  claim every spot in 0..spots_per_cage {
    taken_at(trail, place, taken, spot, 64)
      == paths.visits(path, place / 8 * 8 + spot) + Int(spot == place % 8)
  }

  part_is_a_path(trail, place, taken, last, last)
  prove every spot in 0..spots_per_cage, count in last + 1..=64 {
    taken_at(trail, place, taken, spot, count) == taken_at(trail, place, taken, spot, last + 1)
  }
}

proof fn part_is_a_path(trail: Row, place: Place, taken: u64, last: Int, k: Int) {
  require 0 <= k <= last < 64, is_trail(trail, place, last + 1)
  require every j in 0..=last { has_bit(taken, j) }
  decreases k

  spec path = path_along(trail, place, k)
  claim path.size == k and paths.rattles(place, path, place_on(trail, place, k))
  claim every spot in 0..spots_per_cage {
    taken_at(trail, place, taken, spot, k + 1)
      == paths.visits(path, place / 8 * 8 + spot) + Int(spot == place % 8)
  }

  if k > 0 {
    (from, to) = (place_on(trail, place, k - 1), place_on(trail, place, k))
    part_is_a_path(trail, place, taken, last, k - 1)
    paths.near_spots_are_neighbors(from, to)
    prove paths.landing(paths.hop_to(to)) == to
    paths.joins(place, path_along(trail, place, k - 1), from, [paths.hop_to(to)], to)
  }
}
