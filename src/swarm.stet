// Walks a swarm of 32 ions that are all in one cage, for a processor with wide vectors. A cage's
// part of the hop table fits in a few vectors, so this costs little more than the draws do.
import random
import ./cages { Cage, Place, spots_per_cage }
import ./hops { Hop, HopTable, column_width, columns }
import ./streams { Streams, Words, lane_count, one_step_factor }

// A swarm has two wings, so that one can work while the other waits for its last hop.
pub const swarm_size = 2 * lane_count
pub type Member = Int where 0 <= it < swarm_size

// An ion's state is its spot without the parity, times 8. That's both where its columns start in a
// Side, and how far up its byte is in a word of counts. A hop that leaves the cage adds `escaped`.
const state_bits = 24
const escaped = 32

fn state_of(place: Place) -> u32 { u32(place % spots_per_cage / 2 * columns) }

// The hops from a cage's spots of one parity. A draw below a column's split goes to the state in
// the low byte of its `nexts`, and any other draw to the one in the next byte.
type Side { splits: [u32; 32] = [0; 32], nexts: [u32; 32] = [0; 32] }

fn Side.new(hop_table: HopTable, cage: Cage, parity: Int) -> Side {
  var side = Side {}
  for i in 0..32 {
    place = cage * spots_per_cage + i / columns * 2 + parity
    cell = hop_table.cells[place * columns + i % columns]
    if cell.threshold == column_width {
      side.nexts[i] = state_after(cell.below, cage) << 8
    } else {
      side.splits[i] = cell.threshold * columns
      side.nexts[i] = state_after(cell.below, cage) | (state_after(cell.above, cage) << 8)
    }
  }

  side
}

fn state_after(hop: Hop, cage: Cage) -> u32 {
  place = hops.destination(hop)
  state_of(place) + if cages.cage_of(place) == cage { 0 } else { escaped }
}

// Its ions only hop in pairs, so between walks they all have the parity of `home`.
pub type Swarm {
  streams: [Streams; 2],
  sides: [Side; 2],  // for a pair's first hop, and its second
  states: [Words; 2],
  all_states: [Words; 2] = [[0; 16]; 2],  // those that have been counted, ORed together
  visits: [[Words; 2]; spots_per_cage] = [[[0; 16]; 2]; spots_per_cage],
  pub readonly home: Place,
}

// All of its ions start at `home`.
pub fn Swarm.new(hop_table: HopTable, home: Place, take generators: [Streams; 2]) -> Swarm {
  cage = cages.cage_of(home)
  Swarm {
    streams: generators,
    sides: [Side.new(hop_table, cage, home % 2), Side.new(hop_table, cage, 1 - home % 2)],
    states: [[state_of(home); 16]; 2],
    home,
  }
}

// Whether a member could start there.
pub fn suits(home: Place, place: Place) -> Bool {
  cages.cage_of(place) == cages.cage_of(home) and place % 2 == home % 2
}

pub fn Swarm.move(edit self, member: Member, place: Place) {
  require suits(@home, place)

  @states[member / lane_count][member % lane_count] = state_of(place)
}

pub fn Swarm.stream(self, member: Member) -> random.Rng {
  streams.get(@streams[member / lane_count], member % lane_count)
}

// If it has, then its place and its visits mean nothing.
pub fn Swarm.has_escaped(self, member: Member) -> Bool {
  @all_states[member / lane_count][member % lane_count] & escaped != 0
}

pub fn Swarm.place(self, member: Member) -> Place {
  state = @states[member / lane_count][member % lane_count] & state_bits
  cages.cage_of(@home) * spots_per_cage + Int(state / columns) * 2 + @home % 2
}

pub fn Swarm.visits_of(self, member: Member) -> [u32; spots_per_cage] {
  var visits = [u32(0); spots_per_cage]
  for spot in 0..spots_per_cage {
    visits[spot] = @visits[spot][member / lane_count][member % lane_count]
  }

  visits
}

// Forgets the visits and the escapes so far.
pub fn Swarm.start_counting(edit self) {
  @all_states = [[0; 16]; 2]
  @visits = [[[0; 16]; 2]; spots_per_cage]
}

// A byte can count a spot's visits for this long.
const most_pairs = 255
type Pairs = Int where 0 <= it <= most_pairs

pub fn Swarm.walk(edit self, pair_count: Size) {
  for done in 0..pair_count by most_pairs {
    pairs = min(pair_count - done, most_pairs)
    if not @try_quickly(pairs, one_step_factor) { @walk_exactly(pairs) }
  }
}

simd fn Swarm.try_quickly(edit self, pairs: Pairs, factor: u64) -> Bool {
  @walk_by(pairs, is_exact: false, b => b *% factor)
}

simd fn Swarm.walk_exactly(edit self, pairs: Pairs) {
  _ = @walk_by(pairs, is_exact: true, streams.exact_output)
}

// Changes nothing, and returns false, if an output may have missed a carry.
inline fn Swarm.walk_by(edit self, pairs: Pairs, is_exact: Bool, output: fn(u64) -> u64) -> Bool {
  var left = streams.unset, right = streams.unset, largest = [u32(0); 16]
  var states = [[u32(0); 16]; 2], all_states = [[u32(0); 16]; 2], counts = [[[u32(0); 16]; 2]; 2]
  streams.assign(edit left, @streams[0])
  streams.assign(edit right, @streams[1])
  for wing in 0..2 {
    for k in 0..16 { states[wing][k] = @states[wing][k] }
  }

  for _ in 0..pairs {
    for hop in 0..2 {
      @sides[hop].hop(streams.next(edit left, edit largest, output), edit states[0])
      @sides[hop].hop(streams.next(edit right, edit largest, output), edit states[1])
      for wing in 0..2 {
        for k in 0..16 { all_states[wing][k] |= states[wing][k] }
        for k in 0..16 {
          counts[hop][wing][k] += u32(1).rotate_left(Int(states[wing][k] & 31))
        }
      }
    }
  }

  if not is_exact and streams.may_carry(largest) { return false }
  streams.assign(edit @streams[0], left)
  streams.assign(edit @streams[1], right)
  for wing in 0..2 {
    for k in 0..16 { @states[wing][k] = states[wing][k] }
    for k in 0..16 { @all_states[wing][k] |= all_states[wing][k] }
    for hop in 0..2 { @add_counts(wing, (@home + hop + 1) % 2, counts[hop][wing]) }
  }

  true
}

inline fn Side.hop(self, draws: Words, edit states: Words) {
  var indexes = [u32(0); 16], splits = [u32(0); 16], nexts = [u32(0); 16]
  for k in 0..16 { indexes[k] = (draws[k] & 7) | states[k] }
  for k in 0..16 { splits[k] = @splits[Int(indexes[k] & 31)] }
  for k in 0..16 { nexts[k] = @nexts[Int(indexes[k] & 31)] }
  for k in 0..16 {
    states[k] = if draws[k] < splits[k] { nexts[k] } else { nexts[k] >> 8 }
  }
}

inline fn Swarm.add_counts(edit self, wing: Int, parity: Int, counts: Words) {
  for state in 0..4 {
    var sums = @visits[state * 2 + parity][wing]
    for k in 0..16 { sums[k] += (counts[k] >> (8 * state)) & 255 }
    @visits[state * 2 + parity][wing] = sums
  }
}
