// Shows that each member of a swarm follows an unbroken path, and that its bytes count that path.
part of swarm

// The place that a state stands for, in `home`'s cage and on a spot of that parity.
spec fn place_for(home: Int, parity: Int, state: u32) -> Int {
  home / 8 * 8 + Int(state) / 8 % 4 * 2 + parity % 2
}

// The next state is a whole one, and differs from the last in at most one bit.
spec fn may_follow(last: u32, next: u32) -> Bool {
  next & 7 == 0 and (last ^ next) & state_bits != state_bits
}

proof fn states_follow(i: Int, place: Place, cell: hops.Column) {
  require 0 <= i < 32, place % 8 / 2 == i / columns, cell.starts_at(place)

  spec below = state_after(cell.below, place / 8)
  spec above = state_after(cell.above, place / 8)
  claim below < 64 and may_follow(u32(i), below)
  claim above < 64 and may_follow(u32(i), above)

  paths.hops_are_near(place, cell.below)
  paths.hops_are_near(place, cell.above)
}

// Whether the word has a byte for the path's visits to every other spot from `first`, `total` in
// all.
spec fn packs(word: u32, path: [Hop], first: Int, total: Int) -> Bool {
  (a, b) = (paths.visits(path, first), paths.visits(path, first + 2))
  (c, d) = (paths.visits(path, first + 4), paths.visits(path, first + 6))
  word == a + b * 0x100 + c * 0x1_0000 + d * 0x100_0000 and a + b + c + d == total
}

// Whether one member's path goes from `first` to `state`, with a word of counts for its odd hops
// and one for the rest.
spec fn is_leg(home: Place, first: u32, path: [Hop], state: u32, odd: u32, even: u32) -> Bool {
  opaque
  paths.rattles(place_for(home, home, first), path, place_for(home, home + path.size, state))
    and packs(odd, path, place_for(home, home + 1, 0), (path.size + 1) / 2)
    and packs(even, path, place_for(home, home, 0), path.size / 2)
}

proof fn leg_goes_on(
  home: Place,
  first: u32,
  path: [Hop],
  last: u32,
  odd: u32,
  even: u32,
  state: u32,
  next_odd: u32,
  next_even: u32,
) {
  require is_leg(home, first, path, last, odd, even), may_follow(last, state)
  require next_odd == odd + if path.size % 2 == 0 { one_visit(state) } else { 0 }
  require next_even == even + if path.size % 2 == 1 { one_visit(state) } else { 0 }

  spec from = place_for(home, home + path.size, last)
  spec to = place_for(home, home + path.size + 1, state)
  claim is_leg(home, first, path + [paths.hop_to(to)], state, next_odd, next_even)

  // This is why a swarm can't jump: its states only ever move to a neighboring spot.
  paths.near_spots_are_neighbors(from, to)
  paths.joins(place_for(home, home, first), path, from, [paths.hop_to(to)], to)
  packs_one_more(
    home,
    home + 1,
    odd,
    path,
    (path.size + 1) / 2,
    home + path.size + 1,
    state,
    next_odd,
  )
  packs_one_more(home, home, even, path, path.size / 2, home + path.size + 1, state, next_even)
}

proof fn packs_one_more(
  home: Place,
  parity: Int,
  word: u32,
  path: [Hop],
  total: Int,
  landed: Int,
  state: u32,
  next: u32,
) {
  spec is_counted = landed % 2 == parity % 2
  spec hop = paths.hop_to(place_for(home, landed, state))

  require parity >= 0, landed >= 0, packs(word, path, place_for(home, parity, 0), total)
  require next
    == word + if is_counted { [1, 0x100, 0x1_0000, 0x100_0000][Int(state) / 8 % 4] } else { 0 }

  claim packs(next, path + [hop], place_for(home, parity, 0), total + Int(is_counted))

  prove paths.landing(hop) == place_for(home, landed, state)
}

spec fn are_legs(
  home: Place,
  firsts: [Words; 2],
  legs: [List<Hop>],
  length: Int,
  states: [Words; 2],
  counts: [[Words; 2]; 2],
) -> Bool {
  opaque
  legs.size == swarm_size and every member in 0..swarm_size {
    (wing, k) = (member / lane_count, member % lane_count)
    legs[member].size == length
      and is_leg(
        home,
        firsts[wing][k],
        legs[member],
        states[wing][k],
        counts[0][wing][k],
        counts[1][wing][k],
      )
  }
}

spec fn extended(
  legs: [List<Hop>],
  parity: Int,
  home: Place,
  states: [Words; 2],
) -> List<List<Hop>> {
  range_list(0, min(legs.size, swarm_size)).map(member => {
    legs[member]
      + [paths.hop_to(place_for(home, parity, states[member / lane_count][member % lane_count]))]
  })
}

proof fn legs_begin(
  home: Place,
  firsts: [Words; 2],
  legs: [List<Hop>],
  states: [Words; 2],
  counts: [[Words; 2]; 2],
) {
  require legs.size == swarm_size, every leg in legs { leg.size == 0 }
  require every wing in 0..2, k in 0..16 {
    states[wing][k] == firsts[wing][k] and counts[0][wing][k] == 0 and counts[1][wing][k] == 0
  }

  claim are_legs(home, firsts, legs, 0, states, counts)
}

proof fn legs_go_on(
  home: Place,
  firsts: [Words; 2],
  legs: [List<Hop>],
  length: Int,
  lasts: [Words; 2],
  last_counts: [[Words; 2]; 2],
  states: [Words; 2],
  counts: [[Words; 2]; 2],
) {
  require length >= 0, are_legs(home, firsts, legs, length, lasts, last_counts)
  require every wing in 0..2, k in 0..16 {
    may_follow(lasts[wing][k], states[wing][k])
      and counts[length % 2][wing][k]
        == last_counts[length % 2][wing][k] + one_visit(states[wing][k])
      and counts[1 - length % 2][wing][k] == last_counts[1 - length % 2][wing][k]
  }

  spec longer = extended(legs, home + length % 2 + 1, home, states)
  claim are_legs(home, firsts, longer, length + 1, states, counts)

  prove every member in 0..swarm_size {
    (wing, k) = (member / lane_count, member % lane_count)
    is_leg(
      home,
      firsts[wing][k],
      longer[member],
      states[wing][k],
      counts[0][wing][k],
      counts[1][wing][k],
    )
  } by {
    (wing, k) = (member / lane_count, member % lane_count)
    leg_goes_on(
      home,
      firsts[wing][k],
      legs[member],
      lasts[wing][k],
      last_counts[0][wing][k],
      last_counts[1][wing][k],
      states[wing][k],
      counts[0][wing][k],
      counts[1][wing][k],
    )
  }
}

proof fn leg_ends(home: Place, first: u32, path: [Hop], state: u32, odd: u32, even: u32) {
  require is_leg(home, first, path, state, odd, even),
    path.size <= 2 * most_pairs,
    path.size % 2 == 0
  claim paths.rattles(place_for(home, home, first), path, place_for(home, home, state))
  claim every spot in 0..spots_per_cage {
    paths.visits(path, home / 8 * 8 + spot)
      == byte_of(if spot % 2 == home % 2 { even } else { odd }, spot / 2)
  }

  unpacks(odd, path, place_for(home, home + 1, 0), path.size / 2)
  unpacks(even, path, place_for(home, home, 0), path.size / 2)
}

proof fn unpacks(word: u32, path: [Hop], first: Int, total: Int) {
  require packs(word, path, first, total), total <= most_pairs
  claim byte_of(word, 0) == paths.visits(path, first)
    and byte_of(word, 1) == paths.visits(path, first + 2)
  claim byte_of(word, 2) == paths.visits(path, first + 4)
    and byte_of(word, 3) == paths.visits(path, first + 6)
}

proof fn legs_end(
  before: Swarm,
  after: Swarm,
  legs: [List<Hop>],
  pairs: Pairs,
  counts: [[Words; 2]; 2],
) {
  require after.home == before.home
  require are_legs(before.home, before.states, legs, 2 * pairs, after.states, counts),
    legs.size == swarm_size
  require every member: Member { after.path(member) == before.path(member) + legs[member] }
  require every spot in 0..spots_per_cage, wing in 0..2, k in 0..16 {
    after.visits[spot][wing][k]
      == before.visits[spot][wing][k]
        + byte_of(counts[Int(spot % 2 == before.home % 2)][wing][k], spot / 2)
  }

  claim after.goes_on(before, 2 * pairs)

  prove every member: Member, start: Place {
    if before.leads(member, start) { after.leads(member, start) }
  } by {
    (wing, k) = (member / lane_count, member % lane_count)
    leg_ends(
      before.home,
      before.states[wing][k],
      legs[member],
      after.states[wing][k],
      counts[0][wing][k],
      counts[1][wing][k],
    )
    prove before.place(member) == place_for(before.home, before.home, before.states[wing][k])

    // The new leg starts where the member's path so far ended, so the two make one path.
    paths.joins(start, before.path(member), before.place(member), legs[member], after.place(member))
  }
}
