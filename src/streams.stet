// Runs 16 of random's generators side by side. The algorithm is xoshiro256**.
import random
import cpu/simd512

pub const lane_count = 16
pub type Lane = Int where 0 <= it < lane_count

// The state of eight generators.
type Octet {
  a: [u64; 8] = [0; 8],
  b: [u64; 8] = [0; 8],
  c: [u64; 8] = [0; 8],
  d: [u64; 8] = [0; 8],
}

pub type Streams { low: Octet = Octet {}, high: Octet = Octet {} }

pub fn Streams.new() -> Streams { Streams {} }

pub fn Streams.set(edit self, lane: Lane, rng: random.Rng) {
  edit octet = if lane < 8 { @low } else { @high }
  k = lane % 8
  (octet.a[k], octet.b[k], octet.c[k], octet.d[k]) = rng.stand_in()
}

// A generator's output is `(b * 5).rotate_left(7) * 9`. That's one multiplication, plus 9 times the
// seven bits that came round. Those only reach the top half by a carry, once in millions of draws.
const one_step_factor = 5 * 128 * 9
const most_left_out = 127 * 9

// Fills `draws` with the top halves of the generators' outputs, a lane at a time.
pub fn Streams.fill(edit self, edit draws: [u32]) {
  require draws.size % (2 * lane_count) == 0

  before = copy self
  if @fill_quickly(edit draws, one_step_factor) > u32.max_value() - most_left_out {
    self = before
    @fill_exactly(edit draws)
  }
}

// As a constant, the factor would be compiled into five instructions in place of one.
simd fn Streams.fill_quickly(edit self, edit draws: [u32], factor: u64) -> u32 {
  simd512.enable()
  @fill_by(edit draws, b => b *% factor)
}

simd fn Streams.fill_exactly(edit self, edit draws: [u32]) {
  simd512.enable()
  _ = @fill_by(edit draws, b => (b *% 5).rotate_left(7) *% 9)
}

// Returns the largest of the outputs' bottom halves.
inline fn Streams.fill_by(edit self, edit draws: [u32], output: fn(u64) -> u64) -> u32 {
  var low = @low, high = @high, largest = [u32(0); 16]
  for pair in 0..draws.size / (2 * lane_count) {
    for step in 0..2 {
      first = low.next(output)
      second = high.next(output)
      for k in 0..16 { largest[k] = max(largest[k], max(first[k], second[k])) }
      var tops = [u32(0); 16]
      for k in 0..16 {
        tops[k] = if k < 8 { first[k % 8 * 2 + 1] } else { second[k % 8 * 2 + 1] }
      }

      for k in 0..16 { draws[(pair * 2 + step) * lane_count + k] = tops[k] }
    }
  }

  @low = low
  @high = high
  var bottom: u32 = 0
  for k in 0..8 { bottom = max(bottom, largest[2 * k]) }
  bottom
}

// Returns each output's bottom half, and then its top half.
inline fn Octet.next(edit self, output: fn(u64) -> u64) -> [u32; 16] {
  var outputs = [u64(0); 8], halves = [u32(0); 16]
  for k in 0..8 {
    (a, b, c, d) = (@a[k], @b[k], @c[k], @d[k])
    outputs[k] = output(b)
    @a[k] = a ^ d ^ b
    @b[k] = b ^ c ^ a
    @c[k] = c ^ a ^ (b <<% 17)
    @d[k] = (d ^ b).rotate_left(45)
  }

  for k in 0..16 { halves[k] = u32.wrap(outputs[k / 2] >> (32 * (k % 2))) }
  halves
}
