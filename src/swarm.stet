// Walks a swarm of 32 ions that are all in one cage, for a processor with wide vectors. A cage's
// part of the hop table fits in a few vectors, so this costs little more than the draws do.
part proofs/swarm

import random
import ./cages { Cage, Place, spots_per_cage }
import ./hops { Hop, HopTable, column_width, columns }
import ./paths
import ./streams { Streams, Words, lane_count, one_step_factor }

// A swarm has two wings, so that one can work while the other waits for its last hop.
pub const swarm_size = 2 * lane_count
pub type Member = Int where 0 <= it < swarm_size

// An ion's state is its spot without the parity, times 8. That's both where its columns start in a
// Side, and how far up its byte is in a word of counts. A hop that leaves the cage adds `escaped`.
const state_bits = 24
const escaped = 32

fn state_of(place: Place) -> u32 { u32(place % spots_per_cage / 2 * columns) }

// The hops from a cage's spots of one parity. A draw below a column's split goes to the state in
// the low byte of its `nexts`, and any other draw to the one in the next byte.
type Side { splits: [u32; 32] = [0; 32], nexts: [u32; 32] = [0; 32] }

spec fn Side.has_no_jumps(self) -> Bool {
  every i, next in @nexts {
    may_follow(u32(i), next >> 8) and (@splits[i] == 0 or may_follow(u32(i), next))
  }
}

fn Side.new(hop_table: HopTable, cage: Cage, parity: Int) -> Side {
  require 0 <= parity <= 1
  claim result.has_no_jumps()

  var side = Side {}
  for i in 0..32 {
    invariant every j in i..32 { side.splits[j] == 0 }
    invariant every j in 0..i {
      may_follow(u32(j), side.nexts[j] >> 8)
        and (side.splits[j] == 0 or may_follow(u32(j), side.nexts[j]))
    }

    place = cage * spots_per_cage + i / columns * 2 + parity
    cell = hop_table.cells[place * columns + i % columns]
    proof states_follow(i, place, cell)
    if cell.threshold == column_width {
      side.nexts[i] = state_after(cell.below, cage) << 8
    } else {
      side.splits[i] = cell.threshold * columns
      side.nexts[i] = state_after(cell.below, cage) | (state_after(cell.above, cage) << 8)
    }
  }

  side
}

fn state_after(hop: Hop, cage: Cage) -> u32 {
  place = hops.destination(hop)
  state_of(place) + if cages.cage_of(place) == cage { 0 } else { escaped }
}

// Its ions only hop in pairs, so between walks they all have the parity of `home`.
pub type Swarm {
  streams: [Streams; 2],
  sides: [Side; 2],  // for a pair's first hop, and its second
  states: [Words; 2],
  all_states: [Words; 2] = [[0; 16]; 2],  // those that have been counted, ORed together
  visits: [[Words; 2]; spots_per_cage] = [[[0; 16]; 2]; spots_per_cage],
  pub readonly home: Place,
  walked: ProofOnly<List<List<Hop>>> = proof_only([]),  // each member's hops that have been counted
}
  claim every side in @sides { side.has_no_jumps() }

pub spec fn Swarm.path(self, member: Member) -> [Hop] { @walked.get(member) else [] }

// Whether the member's visits are those of a path from `start` to its place. If it has escaped,
// that's no longer the path that its draws would give.
pub spec fn Swarm.leads(self, member: Member, start: Int) -> Bool {
  paths.rattles(start, @path(member), @place(member)) and every spot in 0..spots_per_cage {
    @visits[spot][member / lane_count][member % lane_count]
      == paths.visits(@path(member), start / 8 * 8 + spot)
  }
}

pub spec fn Swarm.has_no_visits(self) -> Bool {
  @walked.size == 0 and @visits == [[[0; 16]; 2]; spots_per_cage]
}

// Whether it's `before` with `length` more hops on each member's path.
pub spec fn Swarm.goes_on(self, before: Swarm, length: Int) -> Bool {
  @home == before.home and every member: Member {
    @path(member).size == before.path(member).size + length and every start: Place {
      if before.leads(member, start) { @leads(member, start) }
    }
  }
}

// All of its ions start at `home`.
pub fn Swarm.new(hop_table: HopTable, home: Place, take generators: [Streams; 2]) -> Swarm {
  claim result.has_no_visits() and result.home == home

  cage = cages.cage_of(home)
  Swarm {
    streams: generators,
    sides: [Side.new(hop_table, cage, home % 2), Side.new(hop_table, cage, 1 - home % 2)],
    states: [[state_of(home); 16]; 2],
    home,
  }
}

// Whether a member could start there.
pub fn suits(home: Place, place: Place) -> Bool {
  cages.cage_of(place) == cages.cage_of(home) and place % 2 == home % 2
}

pub fn Swarm.move(edit self, member: Member, place: Place) {
  require suits(@home, place)
  claim every other: Member {
    @place(other) == if other == member { place } else { (old self).place(other) }
  }

  @states[member / lane_count][member % lane_count] = state_of(place)
}

pub fn Swarm.stream(self, member: Member) -> random.Rng {
  streams.get(@streams[member / lane_count], member % lane_count)
}

// If it has, then its place and its visits mean nothing.
pub fn Swarm.has_escaped(self, member: Member) -> Bool {
  @all_states[member / lane_count][member % lane_count] & escaped != 0
}

pub fn Swarm.place(self, member: Member) -> Place {
  state = @states[member / lane_count][member % lane_count] & state_bits
  cages.cage_of(@home) * spots_per_cage + Int(state / columns) * 2 + @home % 2
}

pub fn Swarm.visits_of(self, member: Member) -> [u32; spots_per_cage] {
  claim every start: Place {
    if @leads(member, start) {
      paths.rattles_with(start, @path(member), @place(member), result)
    }
  }

  var visits = [u32(0); spots_per_cage]
  for spot in 0..spots_per_cage {
    visits[spot] = @visits[spot][member / lane_count][member % lane_count]
  }

  visits
}

// Forgets the visits and the escapes so far.
pub fn Swarm.start_counting(edit self) {
  claim @has_no_visits()

  @walked = proof_only([])
  @all_states = [[0; 16]; 2]
  @visits = [[[0; 16]; 2]; spots_per_cage]
}

// A byte can count a spot's visits for this long.
const most_pairs = 255
type Pairs = Int where 0 <= it <= most_pairs

pub fn Swarm.walk(edit self, pair_count: Size) {
  claim @goes_on(old self, 2 * pair_count)

  for done in 0..pair_count by most_pairs {
    invariant @goes_on(old self, 2 * min(done, pair_count))

    pairs = min(pair_count - done, most_pairs)
    if not @try_quickly(pairs, one_step_factor) { @walk_exactly(pairs) }
  }
}

simd fn Swarm.try_quickly(edit self, pairs: Pairs, factor: u64) -> Bool {
  @walk_by(pairs, is_exact: false, b => b *% factor)
}

simd fn Swarm.walk_exactly(edit self, pairs: Pairs) {
  _ = @walk_by(pairs, is_exact: true, streams.exact_output)
}

// Changes nothing, and returns false, if an output may have missed a carry.
inline fn Swarm.walk_by(edit self, pairs: Pairs, is_exact: Bool, output: fn(u64) -> u64) -> Bool {
  claim @goes_on(old self, if result { 2 * pairs } else { 0 }) and (result or not is_exact)

  var left = streams.unset, right = streams.unset, largest = [u32(0); 16]
  var states = [[u32(0); 16]; 2], all_states = [[u32(0); 16]; 2], counts = [[[u32(0); 16]; 2]; 2]
  streams.assign(edit left, @streams[0])
  streams.assign(edit right, @streams[1])
  for wing in 0..2 {
    for k in 0..16 { states[wing][k] = @states[wing][k] }
  }

  spec var legs = range_list(0, swarm_size).map(_ => List<Hop>())
  prove are_legs(@home, @states, legs, 0, states, counts) by {
    legs_begin(@home, @states, legs, states, counts)
  }

  for pair in 0..pairs {
    invariant are_legs(@home, @states, legs, 2 * pair, states, counts)

    for hop in 0..2 {
      invariant are_legs(@home, @states, legs, 2 * pair + hop, states, counts)

      spec (last_states, last_counts) = (states, counts)
      @sides[hop].hop(streams.next(edit left, edit largest, output), edit states[0])
      @sides[hop].hop(streams.next(edit right, edit largest, output), edit states[1])
      count_states(states, edit all_states, edit counts[hop])
      proof legs_go_on(
        @home,
        @states,
        legs,
        2 * pair + hop,
        last_states,
        last_counts,
        states,
        counts,
      )
      spec legs = extended(legs, @home + hop + 1, @home, states)
    }
  }

  if not is_exact and streams.may_carry(largest) { return false }
  streams.assign(edit @streams[0], left)
  streams.assign(edit @streams[1], right)
  for wing in 0..2 {
    for k in 0..16 { @states[wing][k] = states[wing][k] }
    for k in 0..16 { @all_states[wing][k] |= all_states[wing][k] }
  }

  for hop in 0..2 { add_counts(edit @visits, (@home + hop + 1) % 2, counts[hop]) }
  @walked =
    proof_only(range_list(0, swarm_size).map(member => (old self).path(member) + legs[member]))
  prove @goes_on(old self, 2 * pairs) by { legs_end(old self, self, legs, pairs, counts) }
  true
}

inline fn Side.hop(self, draws: Words, edit states: Words) {
  claim if @has_no_jumps() {
    every k in 0..16 { may_follow(old states[k], states[k]) }
  }

  var indexes = [u32(0); 16], splits = [u32(0); 16], nexts = [u32(0); 16]
  for k in 0..16 { indexes[k] = (draws[k] & 7) | states[k] }
  for k in 0..16 { splits[k] = @splits[Int(indexes[k] & 31)] }
  for k in 0..16 { nexts[k] = @nexts[Int(indexes[k] & 31)] }
  for k in 0..16 {
    states[k] = if draws[k] < splits[k] { nexts[k] } else { nexts[k] >> 8 }
  }
}

inline fn count_states(states: [Words; 2], edit all_states: [Words; 2], edit counts: [Words; 2]) {
  claim every wing in 0..2, k in 0..16 {
    counts[wing][k] == old counts[wing][k] + one_visit(states[wing][k])
  }

  for wing in 0..2 {
    for k in 0..16 { all_states[wing][k] |= states[wing][k] }
    for k in 0..16 { counts[wing][k] += one_visit(states[wing][k]) }
  }
}

// Returns a 1 in the state's byte of a word of counts. This is a shift by the state's low five
// bits, since those above them may hold `escaped` or another state. It's written as a rotation
// because the processor's own rotation ignores those bits, so the mask costs no instruction.
inline fn one_visit(state: u32) -> u32 { u32(1).rotate_left(Int(state & 31)) }

inline fn add_counts(edit visits: [[Words; 2]; spots_per_cage], parity: Int, counts: [Words; 2]) {
  require 0 <= parity <= 1
  claim every spot in 0..spots_per_cage, wing in 0..2, k in 0..16 {
    added = if spot % 2 == parity { byte_of(counts[wing][k], spot / 2) } else { 0 }
    visits[spot][wing][k] == old visits[spot][wing][k] + added
  }

  for state in 0..4 {
    for wing in 0..2 {
      var sums = visits[state * 2 + parity][wing]
      for k in 0..16 { sums[k] += byte_of(counts[wing][k], state) }
      visits[state * 2 + parity][wing] = sums
    }
  }
}

inline fn byte_of(word: u32, at: Int) -> u32 { (word >> (8 * at)) & 255 }
