// Runs 16 of random's generators side by side. The algorithm is xoshiro256**.
import random

pub const lane_count = 16
pub type Lane = Int where 0 <= it < lane_count

// A number for each lane.
pub type Words = [u32; lane_count]

// Rows 0 to 3 are the four words of the first eight lanes' states, and rows 4 to 7 are the rest's.
// The compiler keeps an array of rows in registers, which it doesn't do for a record.
pub type Streams = [[u64; 8]; 8]

pub const unset: Streams = [[0; 8]; 8]

pub fn set(edit streams: Streams, lane: Lane, rng: random.Rng) {
  (row, k) = (lane / 8 * 4, lane % 8)
  (streams[row][k], streams[row + 1][k], streams[row + 2][k], streams[row + 3][k]) = rng.stand_in()
}

pub fn get(streams: Streams, lane: Lane) -> random.Rng {
  (row, k) = (lane / 8 * 4, lane % 8)
  state = (streams[row][k], streams[row + 1][k], streams[row + 2][k], streams[row + 3][k])
  random.Rng.from_stand_in(state) else panic("the lane has been set")
}

pub inline fn exact_output(b: u64) -> u64 { (b *% 5).rotate_left(7) *% 9 }

// That's one multiplication, plus 9 times the seven bits that came round. Those only reach the top
// half by a carry, once in millions of draws. Pass the factor in to a `simd fn`, since a constant
// is compiled into five instructions and not one.
pub const one_step_factor = 5 * 128 * 9
const most_left_out = 127 * 9

// `largest` comes from `next`.
pub inline fn may_carry(largest: Words) -> Bool {
  var bottom: u32 = 0
  for k in 0..8 { bottom = max(bottom, largest[2 * k]) }
  bottom > u32.max_value() - most_left_out
}

// Fills `draws` with the top halves of the generators' outputs, a lane at a time.
pub fn fill(edit streams: Streams, edit draws: [u32]) {
  require draws.size % (2 * lane_count) == 0

  if not try_quickly(edit streams, edit draws, one_step_factor) {
    fill_exactly(edit streams, edit draws)
  }
}

simd fn try_quickly(edit streams: Streams, edit draws: [u32], factor: u64) -> Bool {
  fill_by(edit streams, edit draws, is_exact: false, b => b *% factor)
}

simd fn fill_exactly(edit streams: Streams, edit draws: [u32]) {
  _ = fill_by(edit streams, edit draws, is_exact: true, exact_output)
}

// Leaves the streams as they were, and returns false, if an output may have missed a carry.
inline fn fill_by(
  edit streams: Streams,
  edit draws: [u32],
  is_exact: Bool,
  output: fn(u64) -> u64,
) -> Bool {
  var local = unset, largest = [u32(0); 16]
  assign(edit local, streams)
  for pair in 0..draws.size / (2 * lane_count) {
    for step in 0..2 {
      tops = next(edit local, edit largest, output)
      for k in 0..16 { draws[(pair * 2 + step) * lane_count + k] = tops[k] }
    }
  }

  if not is_exact and may_carry(largest) { return false }
  assign(edit streams, local)
  true
}

pub inline fn assign(edit to: Streams, from: Streams) {
  for row in 0..8 {
    for k in 0..8 { to[row][k] = from[row][k] }
  }
}

// Returns the outputs' top halves. `largest[2 * k]` keeps up with the bottom halves of lanes k and
// k + 8.
pub inline fn next(edit streams: Streams, edit largest: Words, output: fn(u64) -> u64) -> Words {
  first = next_eight(edit streams, 0, output)
  second = next_eight(edit streams, 4, output)
  for k in 0..16 { largest[k] = max(largest[k], max(first[k], second[k])) }
  var tops = [u32(0); 16]
  for k in 0..16 {
    tops[k] = if k < 8 { first[k % 8 * 2 + 1] } else { second[k % 8 * 2 + 1] }
  }

  tops
}

// Returns each output's bottom half, and then its top half.
inline fn next_eight(edit streams: Streams, row: Int, output: fn(u64) -> u64) -> [u32; 16] {
  (a, b, c, d) = (streams[row], streams[row + 1], streams[row + 2], streams[row + 3])
  for k in 0..8 { streams[row][k] = a[k] ^ d[k] ^ b[k] }
  for k in 0..8 { streams[row + 1][k] = b[k] ^ c[k] ^ a[k] }
  for k in 0..8 { streams[row + 2][k] = c[k] ^ a[k] ^ (b[k] <<% 17) }
  for k in 0..8 { streams[row + 3][k] = (d[k] ^ b[k]).rotate_left(45) }

  var outputs = [u64(0); 8], halves = [u32(0); 16]
  for k in 0..8 { outputs[k] = output(b[k]) }
  for k in 0..16 { halves[k] = u32.wrap(outputs[k / 2] >> (32 * (k % 2))) }
  halves
}
