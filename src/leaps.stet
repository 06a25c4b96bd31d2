// Starts each lane's generator at a different point of one stream.
//
// A generator's step is linear in the bits of its state. So the state after any number of steps is
// the XOR of some of its first 256, and a polynomial says which.
import random
import ./streams { Streams, lane_count }

// Bit k of `terms[i]` says if lane k's XOR includes the state after i steps.
pub type Leaps { terms: [u16; 256] }

// The step's characteristic polynomial, without its x^256.
const polynomial: [u64; 4] = [
  0x9d11_6f2b_b0f0_f001, 0x0280_002b_cefd_1a5e, 0x04b4_edcf_2625_9f85, 0x0003_c03c_3f3e_cb19,
]

// Returns leaps for `count` times 16 lanes. The first stays put, and each after it is `spacing`
// steps farther on.
pub fn evenly_spaced(spacing: Size, count: Size) -> List<Leaps> {
  var sets = List.filled(count, Leaps { terms: [0; 256] }), power: [u64; 4] = [1, 0, 0, 0]
  for edit set in sets {
    for lane in 0..lane_count {
      for i in 0..256 { set.terms[i] |= u16((power[i / 64] >> (i % 64)) & 1) << lane }
      for _ in 0..spacing { power = times_x(power) }
    }
  }

  sets
}

inline fn times_x(power: [u64; 4]) -> [u64; 4] {
  overflow = u64(0) -% (power[3] >> 63)
  var product = [u64(0); 4]
  for k in 0..4 {
    carry = if k == 0 { 0 } else { power[k - 1] >> 63 }
    product[k] = ((power[k] <<% 1) | carry) ^ (polynomial[k] & overflow)
  }

  product
}

pub simd fn Leaps.from(self, origin: random.Rng) -> Streams {
  var sums = [[u64(0); 8]; 8], leapt = streams.unset, rng = copy origin
  for term in @terms {
    (a, b, c, d) = rng.stand_in()
    for row in 0..8 {
      (lanes, word) = (u8.wrap(term >> (row / 4 * 8)), [a, b, c, d][row % 4])
      for k in 0..8 {
        sums[row][k] ^= if (lanes >> k) & 1 == 1 { word } else { 0 }
      }
    }

    _ = rng.next()
  }

  streams.assign(edit leapt, sums)
  leapt
}
