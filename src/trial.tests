import ./material { Material }

test "a gain comes from each method's quickest try" {
  var now = 0
  for quickest in [10, 20, 16] {
    for took in [900, quickest, quickest + 1, 50] {
      Clock.monotonic_micros.answer_next(now)
      now += took
      Clock.monotonic_micros.answer_next(now)
    }
  }

  expect measure(HopTable.new(Material.new(1), 600)) == Gains { pack: 4.0, swarm: 10.0 }
}
