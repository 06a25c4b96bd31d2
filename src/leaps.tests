type Spacing = Int where 0 <= it <= 700

test "each lane starts where stepping would have got to" (seed: Int, spacing: Spacing) {
  var rng = random.new(seed)
  for set in evenly_spaced(spacing, 2) {
    leapt = set.from(random.new(seed))
    for lane in 0..lane_count {
      expect streams.get(leapt, lane).stand_in() == rng.stand_in()
      for _ in 0..spacing { _ = rng.next() }
    }
  }
}
