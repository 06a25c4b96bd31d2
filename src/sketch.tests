import random
import ./material { Material }

// Returns how many of the block's hops were sure.
fn check_block(hop_table: HopTable, sketch: Sketch, start: Place, draws: [u32]) -> Int {
  var block = Block { keys: [0; 64], heights: [0; 64] }, forks = [u8(0); forks_size]
  for k, draw in draws {
    block.keys[k] = u8(draw % 8) + u8((start + k) % 2 * parity_bit)
    block.heights[k] = u8(draw >> 24)
  }

  sketch.try_forks(start, block, edit forks)
  trail = follow_forks(start, block, forks)
  sure = sketch.unsure_hops(start, block, trail).trailing_zeros()
  var place = start
  for k in 0..min(sure + 1, 64) {
    expect cages.cage_of(start) * 64 + trail[k] == place * 8 + draws[k] % 8
    place = hops.destination(hop_table.next(hops.arriving(place), draws[k]))
  }

  sure
}

test "a trail is the hop table's, as far as it's sure" {
  (temperature, least_sure) = each((1, 60), (300, 55), (1000, 35), (Int.max_value(), 0))
  hop_table = HopTable.new(Material.new(1), temperature)
  sketch = Sketch.new(hop_table)
  var rng = random.new(1), sure = 0
  for start in 0..4096 {
    sure += check_block(hop_table, sketch, start, List.filled_by(64, _ => u32(rng.next() >> 32)))
  }

  expect sure / 4096 >= least_sure
}

test "a draw that's right by a split is never taken for the wrong side" {
  hop_table = HopTable.new(Material.new(2), each(300, 3000))
  sketch = Sketch.new(hop_table)
  for i in 0..hop_table.cells.size by 11 {
    for nudge in [-1, 0] {
      height = Int(hop_table.cells[i].threshold) + nudge
      if u32.of(height * 8 + i % 8) is some(draw) {
        _ = check_block(hop_table, sketch, i / 8, List.filled(64, draw))
      }
    }
  }
}
