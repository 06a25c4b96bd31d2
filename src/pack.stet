// Walks a pack of up to 16 ions, one in each lane, for a processor that has AVX-512.
//
// The ions get a window of draws together. Then they take turns at a block of it: each goes as far
// as the sketch is sure, and makes one more hop by the hop table. So there's no branch for an
// escape, and one ion's waits are filled with the others' work.
import random
import ./cages { Place }
import ./hops { HopTable }
import ./lattice
import ./ledger { Ledger }
import ./rows { Row }
import ./sketch { Block, Sketch, count_spots, follow_forks, forks_size, parity_bit }
import ./streams { Lane, Streams, lane_count }

// How many draws each ion gets at a time. They're dealt in whole strips.
const window = 256
const strip = 32

// A lane has a plane of keys and then a plane of heights. The last block may run past the window.
const plane_size = window + 64

type Position = u32 where it <= window
pub type SmallPlace = u32 where it < lattice.site_count

// A bit for each lane.
pub type Lanes = u16

// The rows come first, which keeps them aligned.
pub type Pack {
  draws: [u32; window * lane_count] = [0; window * lane_count],  // by position, and then by lane
  planes: [u8; lane_count * 2 * plane_size] = [0; lane_count * 2 * plane_size],
  forks: [u8; lane_count * forks_size] = [0; lane_count * forks_size],
  trails: [u8; lane_count * 64] = [0; lane_count * 64],
  streams: Streams = streams.unset,
  pub readonly places: [SmallPlace; lane_count] = [0; lane_count],
  positions: [Position; lane_count] = [0; lane_count],
  unsure: [u64; lane_count] = [0; lane_count],
}

pub fn Pack.new() -> Pack { Pack {} }

pub fn Pack.start(edit self, lane: Lane, place: Place, rng: random.Rng) {
  @places[lane] = u32(place)
  streams.set(edit @streams, lane, rng)
}

// Makes `length` hops in each of the `walking` lanes. Those that are also `counted` record them in
// their ledgers, and the rest only their exits.
pub fn Pack.walk(
  edit self,
  hop_table: HopTable,
  sketch: Sketch,
  length: Int,
  walking: Lanes,
  counted: Lanes,
  edit ledgers: [Ledger],
) {
  require ledgers.size == lane_count, counted & ~walking == 0

  starts = @places
  for done in 0..length by window {
    limit = min(length - done, window)
    streams.fill(edit @streams, edit @draws[..limit.round_up(strip) * lane_count])
    @deal(limit.ceil_div(strip))
    @walk_window(hop_table, sketch, limit, walking, counted, edit ledgers)
  }

  // A trail has the places that hops left, and visits are where they landed.
  each_lane(counted, lane => ledgers[lane].move_visit(starts[lane], @places[lane]))
}

inline fn each_lane(lanes: Lanes, visit: fn(Lane)) {
  var rest = u32(lanes)
  while rest != 0 {
    visit(rest.trailing_zeros() % lane_count)
    rest &= rest - 1
  }
}

// Sorts the draws' keys and heights into each lane's planes.
simd fn Pack.deal(edit self, strips: Int) {
  require strips <= window / strip

  var parities = [u32(0); lane_count]
  for k in 0..lane_count {
    parities[k] = if @places[k] & 1 == 1 { parity_bit } else { parity_bit << 8 }
  }

  for at in 0..strips {
    // Each word has two hops' keys, and then their heights.
    var by_hop = [[u32(0); lane_count]; strip / 2], by_lane = [[u32(0); strip / 2]; lane_count]
    for pair in 0..strip / 2 {
      first = @draws_at(at * strip + pair * 2)
      second = @draws_at(at * strip + pair * 2 + 1)
      var ends = [u8(0); 64]
      for k in 0..64 {
        end = k / 4 * 4 + k / 2 % 2 * 3
        ends[k] = if k % 2 == 0 { first[end] } else { second[end] }
      }

      for k in 0..lane_count { by_hop[pair][k] = ends.load_le32(4 * k) }
      for k in 0..lane_count {
        by_hop[pair][k] = (by_hop[pair][k] & 0xffff_0707) | parities[k]
      }
    }

    for lane in 0..lane_count {
      for k in 0..strip / 2 { by_lane[lane][k] = by_hop[k][lane] }
    }

    for lane in 0..lane_count {
      bytes = rows.of_words(by_lane[lane])
      keys = lane * 2 * plane_size + at * strip
      for k in 0..strip { @planes[keys + k] = bytes[k / 2 * 4 + k % 2] }
      for k in 0..strip {
        @planes[keys + plane_size + k] = bytes[k / 2 * 4 + 2 + k % 2]
      }
    }
  }
}

inline fn Pack.draws_at(self, position: Int) -> Row {
  var words = [u32(0); lane_count]
  for k in 0..lane_count { words[k] = @draws[position * lane_count + k] }
  rows.of_words(words)
}

// Each stage is a loop of its own, which keeps the chains of waiting instructions short.
simd fn Pack.walk_window(
  edit self,
  hop_table: HopTable,
  sketch: Sketch,
  limit: Int,
  walking: Lanes,
  counted: Lanes,
  edit ledgers: [Ledger],
) {
  require 1 <= limit <= window, ledgers.size == lane_count

  @positions = [0; lane_count]
  var going = walking
  while going != 0 {
    each_lane(going, lane => {
      sketch.try_forks(@places[lane], @block(lane), edit @forks.chunk(lane, forks_size))
    })

    each_lane(going, lane => {
      (place, block) = (@places[lane], @block(lane))
      trail = follow_forks(place, block, @forks.chunk(lane, forks_size))
      rows.store(edit @trails, lane * 64, trail)
      last = min(limit - 1 - @positions[lane], 63)
      @unsure[lane] = sketch.unsure_hops(place, block, trail) | (u64(1) << last)
    })

    each_lane(going & counted, lane => {
      taken = @unsure[lane] ^ (@unsure[lane] -% 1)
      visits = count_spots(@places[lane], rows.load(@trails, lane * 64), taken)
      ledgers[lane].record_stay(cages.cage_of(@places[lane]), visits)
    })

    each_lane(going, lane => {
      sure = @unsure[lane].trailing_zeros()
      position = @positions[lane] + sure
      cell = hop_table.cells[cages.cage_of(@places[lane]) * 64 + @trails[lane * 64 + sure]]
      hop = cell.choose(@draws[position * lane_count + lane])
      ledgers[lane].record_exit(hop)
      @places[lane] = u32(hops.destination(hop))
      @positions[lane] = u32(position + 1)
      going ^= u16(Int(position + 1 == limit) << lane)
    })
  }
}

inline fn Pack.block(self, lane: Lane) -> Block {
  keys = lane * 2 * plane_size + @positions[lane]
  Block { keys: rows.load(@planes, keys), heights: rows.load(@planes, keys + plane_size) }
}
