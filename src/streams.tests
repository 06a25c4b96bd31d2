fn expect_same_draws(take rngs: List<random.Rng>) {
  var streams = unset, draws = [u32(0); 4 * lane_count]
  for lane, rng in rngs { set(edit streams, lane, rng) }
  for _ in 0..2 {
    fill(edit streams, edit draws)
    for i, draw in draws { expect draw == u32(rngs[i % lane_count].next() >> 32) }
  }
}

test "each lane gives its generator's draws" (seed: Int) {
  expect_same_draws(List.filled_by(lane_count, lane => random.stream(seed, lane)))
}

// In its next output, the seven bits that come round are all set, and the product's bottom half is
// as far from a carry as they can reach.
pub fn about_to_carry() -> random.Rng {
  random.Rng.from_stand_in((1, 0x3300_0000_002d_82d8, 2, 3)) else panic("that's a valid state")
}

test "a carry from the bits that came round isn't missed" {
  b = about_to_carry().stand_in().1
  expect (b *% one_step_factor) >> 32 != exact_output(b) >> 32

  var rngs = List.filled(lane_count, random.new(1))
  rngs[each(0, 7, 8, 15)] = about_to_carry()
  expect_same_draws(rngs)
}
