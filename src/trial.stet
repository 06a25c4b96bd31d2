// Times packs and swarms on this processor. With AVX-512 they're many times as fast as going hop by
// hop, but without the right instructions, or in a very hot crystal, they can be slower.
import random
import ./hops { HopTable }
import ./lattice { site_count }
import ./ledger { Ledger }
import ./pack { Pack }
import ./sketch { Sketch }
import ./streams { lane_count }
import ./swarm { Swarm, swarm_size }

// How many times as fast each is as going hop by hop.
pub data Gains { pack: F64 = 1.0, swarm: F64 = 1.0 }

// This takes each method some tens of microseconds, and the whole trial under a millisecond.
const trial_hops = 2048
const tries = 4

pub fn measure(hop_table: HopTable) -> Gains {
  var ledgers = List.filled(lane_count, Ledger.new()), rng = random.new(0)
  var pack = Box.of(Pack.new()), generators = streams.unset
  for lane in 0..lane_count {
    pack.start(lane, rng.below(site_count), random.new(lane))
    streams.set(edit generators, lane, random.new(lane))
  }

  sketch = Sketch.new(hop_table)
  var swarm = Box.of(Swarm.new(hop_table, 0, [generators; 2]))
  single = time_per_ion(2, () => { _ = ledgers[0].walk(hop_table, 0, edit rng, 2 * trial_hops) })
  packed = time_per_ion(lane_count, () => {
    pack.walk(hop_table, sketch, trial_hops, walking: 0xffff, counted: 0, edit ledgers)
  })

  swarming = time_per_ion(swarm_size, () => swarm.walk(trial_hops / 2))
  Gains { pack: single / packed, swarm: single / swarming }
}

// The quickest try is the one that was interrupted least.
fn time_per_ion(ions: Int, walk: fn()) -> F64 {
  var quickest = Int.max_value()
  for _ in 0..tries {
    start = Clock.monotonic_micros()
    walk()
    quickest = min(quickest, Clock.monotonic_micros() - start)
  }

  F64(max(quickest, 1)) / F64(ions)
}
