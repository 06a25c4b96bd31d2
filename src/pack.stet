// Walks a pack of up to 16 ions, one in each lane, for a processor that has AVX-512.
//
// The ions get a chunk of draws together. Then they take turns at a block of it: each goes as far
// as the sketch is sure, and makes one more hop by the hop table. So there's no branch for an
// escape, and one ion's waits are filled with the others' work.
part proofs/pack

import random
import ./cages { Place }
import ./hops { Hop, HopTable }
import ./lattice
import ./ledger { Ledger }
import ./paths
import ./rows { Row }
import ./sketch {
  Block, Sketch, count_spots, follow_forks, forks_size, is_key, parity_bit, path_along,
}
import ./streams { Lane, Streams, lane_count }

// How many draws each ion gets at a time. They're dealt in whole strips.
const chunk = 256
const strip = 32

// A lane has a plane of keys and then a plane of heights. The last block may run past the chunk.
const plane_size = chunk + 64

// Of a dealt word, this keeps the column's three bits in the two low bytes, which leaves room there
// for `parity_bit`, and all of the two heights.
const columns_and_heights = 0xffff_0707

type Planes = [u8; lane_count * 2 * plane_size]

type Position = u32 where it <= chunk
pub type SmallPlace = u32 where it < lattice.site_count

// A bit for each lane.
pub type Lanes = u16

// The rows come first, which keeps them aligned.
pub type Pack {
  draws: [u32; chunk * lane_count] = [0; chunk * lane_count],  // by position, and then by lane
  planes: Planes = [0; lane_count * 2 * plane_size],
  forks: [[u8; forks_size]; lane_count] = [[0; forks_size]; lane_count],
  trails: [Row; lane_count] = [[0; 64]; lane_count],
  streams: Streams = streams.unset,
  pub readonly places: [SmallPlace; lane_count] = [0; lane_count],
  positions: [Position; lane_count] = [0; lane_count],
  unsure: [u64; lane_count] = [0; lane_count],
}

pub fn Pack.new() -> Pack { Pack {} }

pub fn Pack.start(edit self, lane: Lane, place: Place, rng: random.Rng) {
  claim @places == (old @places).with_item_at(lane, u32(place))

  @places[lane] = u32(place)
  streams.set(edit @streams, lane, rng)
}

// Makes `length` hops in each of the `walking` lanes. Those that are also `counted` record them in
// their ledgers, and the rest only their exits.
pub fn Pack.walk(
  edit self,
  hop_table: HopTable,
  sketch: Sketch,
  length: Size,
  walking: Lanes,
  counted: Lanes,
  edit ledgers: [Ledger],
) {
  require ledgers.size == lane_count, counted & ~walking == 0
  claim every lane in 0..lane_count {
    if has_bit(counted, lane) and (old ledgers)[lane].is_blank() {
      ledgers[lane].leads(old @places[lane], @places[lane]) and ledgers[lane].path.size == length
    }
  }

  claim leaves_alone(ledgers, old ledgers, walking, counted)

  starts = @places
  for done in 0..length by chunk {
    invariant every lane in 0..lane_count {
      if has_bit(counted, lane) and (old ledgers)[lane].is_blank() {
        ledgers[lane].has_left(starts[lane], @places[lane], counts_end: false)
          and ledgers[lane].path.size == min(done, length)
      }
    }

    limit = min(length - done, chunk)
    streams.fill(edit @streams, edit @draws[..limit.round_up(strip) * lane_count])
    @deal(limit.ceil_div(strip))
    @walk_chunk(hop_table, sketch, limit, walking, counted, edit ledgers)
  }

  // A trail has the places that hops left, and visits are where they landed.
  spec walked = ledgers
  for lane in each_lane(counted) {
    invariant ledgers.size == lane_count and every k in 0..lane_count {
      if _rest.has_done(counted, k) {
        ledgers[k].path == walked[k].path
          and if walked[k].has_left(starts[k], @places[k], counts_end: false) {
            ledgers[k].leads(starts[k], @places[k])
          }
      } else {
        ledgers[k] == walked[k]
      }
    }

    invariant _rest.is_within(counted)

    ledgers[lane].move_visit(starts[lane], @places[lane])
  }
}

// The lanes that are left, lowest first.
type EachLane { rest: u32 }
  claim @rest < 1 << lane_count

inline fn each_lane(lanes: Lanes) -> EachLane { EachLane { rest: u32(lanes) } }

EachLane is Iterator {
  inline fn next(edit self) -> Lane? {
    claim every k in 0..lane_count { has_bit(@rest, k) == (has_bit(old @rest, k) and result != k) }
    claim if result is some(lane) { has_bit(old @rest, lane) } else { @rest == 0 }

    if @rest == 0 { return none }
    lane = @rest.trailing_zeros() % lane_count
    @rest &= @rest - 1
    lane
  }
}

// Sorts the draws into each lane's planes. The sketch only needs the two end bytes of a draw: the
// bottom one, whose low three bits are the column, and the top one, which is the height.
//
// The draws are stored hop by hop, and the planes lane by lane. Four of those bytes are packed into
// each word first, so that a whole strip is turned round as one square of 16 by 16 words.
simd fn Pack.deal(edit self, strips: Int) {
  require strips <= chunk / strip
  claim every lane: Lane { has_keys(@planes, lane, @places[lane], strips * strip) }

  // Every hop flips the parity, so just one of a word's two keys is for an odd spot.
  var parities = [u32(0); lane_count]
  for k in 0..lane_count {
    parities[k] = if @places[k] & 1 == 1 { parity_bit } else { parity_bit << 8 }
  }

  for at in 0..strips {
    // Each word has two hops' keys, and then their heights.
    var by_hop = [[u32(0); lane_count]; strip / 2], by_lane = [[u32(0); strip / 2]; lane_count]
    for pair in 0..strip / 2 {
      invariant every earlier in 0..pair, k: Lane { are_two_keys(by_hop[earlier][k], @places[k]) }

      first = @draws_at(at * strip + pair * 2)
      second = @draws_at(at * strip + pair * 2 + 1)

      // This compiles to a shuffle of bytes. Each lane's word gets byte 0 of its first draw and of
      // its second, and then byte 3 of each.
      var ends = [u8(0); 64]
      for k in 0..64 {
        end = k / 4 * 4 + k / 2 % 2 * 3
        ends[k] = if k % 2 == 0 { first[end] } else { second[end] }
      }

      var words = [u32(0); lane_count]
      for k in 0..lane_count { words[k] = ends.load_le32(4 * k) }
      for k in 0..lane_count {
        by_hop[pair][k] = (words[k] & columns_and_heights) | parities[k]
      }

      prove every k: Lane { are_two_keys(by_hop[pair][k], @places[k]) } by {
        masked_word_has_keys(words[k], @places[k], parities[k])
      }
    }

    for lane in 0..lane_count {
      invariant every earlier in 0..lane, word in by_lane[earlier] {
        are_two_keys(word, @places[earlier])
      }

      for k in 0..strip / 2 { by_lane[lane][k] = by_hop[k][lane] }
    }

    for lane in 0..lane_count { store_strip(by_lane[lane], lane, at, edit @planes) }
  }
}

inline fn store_strip(words: [u32; strip / 2], lane: Lane, at: Size, edit planes: Planes) {
  require at < chunk / strip
  claim every count in 0..=chunk, k: Lane, place: Place {
    if k != lane and has_keys(old planes, k, place, count) { has_keys(planes, k, place, count) }
  }

  claim every place: Place {
    if has_keys(old planes, lane, place, at * strip)
        and (every word in words { are_two_keys(word, place) }) {
      has_keys(planes, lane, place, (at + 1) * strip)
    }
  }

  bytes = rows.of_words(words)
  keys = lane * 2 * plane_size + at * strip
  for k in 0..strip { planes[keys + k] = bytes[k / 2 * 4 + k % 2] }
  for k in 0..strip { planes[keys + plane_size + k] = bytes[k / 2 * 4 + 2 + k % 2] }
}

inline fn Pack.draws_at(self, position: Int) -> Row {
  var words = [u32(0); lane_count]
  for k in 0..lane_count { words[k] = @draws[position * lane_count + k] }
  rows.of_words(words)
}

// Each stage is a loop of its own, which keeps the chains of waiting instructions short.
simd fn Pack.walk_chunk(
  edit self,
  hop_table: HopTable,
  sketch: Sketch,
  limit: Int,
  walking: Lanes,
  counted: Lanes,
  edit ledgers: [Ledger],
) {
  require 1 <= limit <= chunk, ledgers.size == lane_count
  proved require counted & ~walking == 0
  proved require every lane: Lane { has_keys(@planes, lane, @places[lane], limit) }
  claim leaves_alone(ledgers, old ledgers, walking, counted)
  claim every lane: Lane {
    if has_bit(counted, lane) {
      goes_on(ledgers[lane], old ledgers[lane], old @places[lane], @places[lane], limit)
    }
  }

  @positions = [0; lane_count]
  var going = walking
  while going != 0 {
    invariant leaves_alone(ledgers, old ledgers, walking, counted)
    invariant every lane: Lane {
      has_bit(going, lane) == (has_bit(walking, lane) and @positions[lane] < limit)
        and @positions[lane] <= limit
        and (@places[lane] + @positions[lane]) % 2 == old @places[lane] % 2
    }

    invariant every lane: Lane {
      if has_bit(counted, lane) {
        goes_on(
          ledgers[lane],
          old ledgers[lane],
          old @places[lane],
          @places[lane],
          @positions[lane],
        )
      }
    }

    prove every lane: Lane { @has_keys(lane, limit) } by {
      same_keys(@planes, lane, old @places[lane], @places[lane] + @positions[lane], limit)
    }

    @try_forks(sketch, limit, going)
    @follow_forks(sketch, limit, going)
    @count_trails(going & counted, edit ledgers)
    going = @hop_on(hop_table, limit, going, edit ledgers)
  }
}

inline fn Pack.try_forks(edit self, sketch: Sketch, limit: Int, going: Lanes) {
  proved require every lane: Lane { @has_keys(lane, limit) }
  claim every lane: Lane {
    if has_bit(going, lane) { @has_forks(lane, limit) }
  }

  for lane in each_lane(going) {
    invariant every k: Lane {
      if _rest.has_done(going, k) { @has_forks(k, limit) }
    }

    block = @block(lane)
    proof block_has_keys(self, lane, limit, block)
    sketch.try_forks(@places[lane], block, edit @forks[lane])
  }
}

inline fn Pack.follow_forks(edit self, sketch: Sketch, limit: Int, going: Lanes) {
  proved require every lane: Lane { @has_keys(lane, limit) }
  proved require every lane: Lane {
    if has_bit(going, lane) { @positions[lane] < limit and @has_forks(lane, limit) }
  }

  claim every lane: Lane {
    if has_bit(going, lane) { @has_trail(lane) and @positions[lane] + @sure(lane) < limit }
  }

  for lane in each_lane(going) {
    invariant _rest.is_within(going)
    invariant every k: Lane {
      if _rest.has_done(going, k) { @has_trail(k) and @positions[k] + @sure(k) < limit }
    }

    (place, block) = (@places[lane], @block(lane))
    proof block_has_keys(self, lane, limit, block)
    trail = follow_forks(place, block, @forks[lane])
    rows.store(edit @trails[lane], 0, trail)
    last = min(limit - 1 - @positions[lane], 63)
    @unsure[lane] = sketch.unsure_hops(place, block, trail) | (u64(1) << last)
    proof trail_is_sure(trail, @trails[lane], place, last, @unsure[lane])
  }
}

inline fn Pack.count_trails(self, lanes: Lanes, edit ledgers: [Ledger]) {
  require ledgers.size == lane_count
  proved require every lane: Lane {
    if has_bit(lanes, lane) { @has_trail(lane) }
  }

  claim every lane: Lane {
    if has_bit(lanes, lane) {
      @is_counted(lane, ledgers[lane], old ledgers[lane])
    } else {
      ledgers[lane] == old ledgers[lane]
    }
  }

  for lane in each_lane(lanes) {
    invariant _rest.is_within(lanes)
    invariant every k: Lane {
      if _rest.has_done(lanes, k) {
        @is_counted(k, ledgers[k], old ledgers[k])
      } else {
        ledgers[k] == old ledgers[k]
      }
    }

    @count_trail(lane, edit ledgers[lane])
  }
}

inline fn Pack.count_trail(self, lane: Lane, edit ledger: Ledger) {
  proved require @has_trail(lane)
  claim @is_counted(lane, ledger, old ledger)

  (place, trail) = (@places[lane], rows.load(@trails[lane], 0))
  taken = @unsure[lane] ^ (@unsure[lane] -% 1)
  proof taken_is_a_path(trail, place, @unsure[lane], taken)
  ledger.record_trail(
    place,
    count_spots(place, trail, taken),
    proof_only(path_along(trail, place, @sure(lane))),
  )
}

// Makes each lane's first unsure hop by the hop table. Returns the lanes that have more to make.
inline fn Pack.hop_on(
  edit self,
  hop_table: HopTable,
  limit: Int,
  going: Lanes,
  edit ledgers: [Ledger],
) -> Lanes {
  require ledgers.size == lane_count
  proved require every lane: Lane {
    if has_bit(going, lane) { @has_trail(lane) }
  }

  claim every lane: Lane {
    has_bit(result, lane) == (has_bit(going, lane) and @positions[lane] != limit)
      and @has_hopped(has_bit(going, lane), lane, ledgers[lane], old self, old ledgers[lane])
  }

  var still_going = going
  for lane in each_lane(going) {
    invariant _rest.is_within(going)
    invariant every k: Lane {
      has_bit(still_going, k)
          == (has_bit(going, k) and (has_bit(_rest.rest, k) or @positions[k] != limit))
        and @has_hopped(_rest.has_done(going, k), k, ledgers[k], old self, old ledgers[k])
    }

    sure = @unsure[lane].trailing_zeros()
    position = @positions[lane] + sure
    cell = hop_table.cells[cages.cage_of(@places[lane]) * 64 + @trails[lane][sure]]
    hop = cell.choose(@draws[position * lane_count + lane])
    proof hop_follows_trail(hop_table, @trails[lane], @places[lane], sure, hop)
    ledgers[lane].record_exit(hop)
    @places[lane] = u32(hops.destination(hop))
    @positions[lane] = u32(position + 1)
    still_going ^= u16(Int(position + 1 == limit) << lane)
  }

  still_going
}

inline fn Pack.block(self, lane: Lane) -> Block {
  keys = lane * 2 * plane_size + @positions[lane]
  Block { keys: rows.load(@planes, keys), heights: rows.load(@planes, keys + plane_size) }
}
