fn expect_same_draws(take rngs: List<random.Rng>) {
  var streams = Streams.new(), draws = [u32(0); 4 * lane_count]
  for lane, rng in rngs { streams.set(lane, rng) }
  for _ in 0..2 {
    streams.fill(edit draws)
    for i, draw in draws { expect draw == u32(rngs[i % lane_count].next() >> 32) }
  }
}

test "each lane gives its generator's draws" (seed: Int) {
  expect_same_draws(List.filled_by(lane_count, lane => random.stream(seed, lane)))
}

// The seven bits that come round are all set, and the product's bottom half is as far from a carry
// as they can reach.
test "a carry from the bits that came round isn't missed" {
  lane = each(0, 7, 8, 15)
  b: u64 = 0x3300_0000_002d_82d8
  expect (b *% one_step_factor) >> 32 != ((b *% 5).rotate_left(7) *% 9) >> 32

  var rngs = List.filled(lane_count, random.new(1))
  rngs[lane] = random.Rng.from_stand_in((1, b, 2, 3)) else panic("that's a valid state")
  expect_same_draws(rngs)
}
