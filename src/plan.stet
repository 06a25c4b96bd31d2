// Chooses how to do the work. No choice here can change the history.
import ./hops { HopTable }
import ./scheduler { Crew }
import ./sketch { Sketch }
import ./streams { lane_count }

// `in_packs` walks a batch's segments side by side.
pub type Method = hop_by_hop | in_packs(Sketch)

pub data Plan { method: Method, crew: Crew }

// What a plan depends on, besides the material.
pub data Job { segments: Int, hops: Int, stockpile: Size, workers: Int, has_avx512: Bool }

// A pack gains nothing if an ion's block nearly always ends after a few hops.
const least_stay_for_packs = 10.0

// A shorter segment takes less time than a trade does.
const least_hops_to_trade = 5000

pub fn choose(job: Job, hop_table: HopTable) -> Plan {
  batch_size = largest_batch(job)
  if job.has_avx512 and batch_size >= 4 and hop_table.mean_stay() >= least_stay_for_packs {
    Plan {
      method: :in_packs(Sketch.new(hop_table)),
      crew: Crew { workers: job.workers, batch_size },
    }
  } else if job.hops < least_hops_to_trade {
    Plan { method: :hop_by_hop, crew: Crew { workers: job.workers, batch_size } }
  } else {
    Plan { method: :hop_by_hop, crew: Crew { workers: job.workers, batch_size: 1 } }
  }
}

// A lone worker never guesses, and so wastes nothing. Others each need a share of the stockpile,
// and a history that's long enough for their guesses to be used.
fn largest_batch(job: Job) -> Int {
  if job.workers == 1 { return 1 }
  (min(job.stockpile / 2, job.segments / 16) / job.workers).clamp(1, lane_count)
}
