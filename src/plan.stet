// Chooses how to do the work. No choice here can change the history.
import ./hops { HopTable }
import ./relay { Relay }
import ./scheduler { Crew }
import ./sketch { Sketch }
import ./streams { lane_count }
import ./swarm { swarm_size }
import ./trial { Gains }

// How segments are walked, by the name that `--method` takes and the label that the report shows.
// Packs and swarms walk a batch's segments side by side, and a relay the parts of one segment.
pub table Method | label: Str {
  single         | "hop by hop"
  packs          | "in packs"
  swarms         | "in swarms"
  relays         | "by relay"
}

// A method, together with what has to be worked out for it before the run.
pub type PreparedMethod = hop_by_hop | in_packs(Sketch) | in_swarms | by_relay(Relay)

pub data Plan { method: PreparedMethod, crew: Crew }

// What a plan depends on, besides the material. With a deadline, `segments` is a guess.
pub data Job { segments: Int, hops: Int, stockpile: Size, workers: Int }

// A shorter history is over before a trial could pay for itself.
pub fn Job.is_worth_a_trial(self) -> Bool { @segments * @hops >= 1_000_000 }

// A method has to gain this much to make up for the work that it wastes.
const least_gain = 1.7

// A relay needs this many hops in a segment, and twice as many in a cage, to beat going hop by hop.
// It needs more if it has to beat packs, or if swarms gain less than they do with AVX-512.
const least_for_relays = 2000.0
const least_for_rival_relays = 20_000.0
const large_gain = 6.0

// Swarms need the ion to linger in its cage for this many segments.
const least_segments_in_cage_for_swarms = 200.0

// With shorter segments than these, the workers would spend their time queuing to trade.
const least_hops_to_trade_packs = 10_000
const least_hops_to_trade_singly = 3000

const mailed_batch_size = 2 * lane_count

pub fn quickest_method(job: Job, gains: Gains, hop_table: HopTable) -> Method {
  (hop_count, hops_in_cage) = (F64(job.hops), hop_table.mean_hops_in_cage())
  can_pack = gains.pack >= least_gain and most_lanes(job) >= 4
  can_swarm = gains.swarm >= least_gain
  is_unrivaled = gains.swarm >= large_gain and not can_pack
  least_for_relay = if is_unrivaled { least_for_relays } else { least_for_rival_relays }
  lingers = hops_in_cage >= least_segments_in_cage_for_swarms * hop_count

  if can_swarm and min(hop_count, hops_in_cage / 2.0) >= least_for_relay { return :relays }
  if can_swarm and lingers and most_lanes(job) >= 2 * swarm_size { return :swarms }
  if can_pack { :packs } else { :single }
}

pub fn Plan.new(method: Method, job: Job, hop_table: HopTable) -> Plan {
  match method {
    :relays => {
      longest_race = best_race(hop_table.mean_hops_in_cage())
      Plan { method: :by_relay(Relay.new(job.hops, longest_race)), crew: trading(job, 1) }
    }
    :swarms => Plan { method: :in_swarms, crew: by_mail(job, foreman_batch_size: swarm_size) }
    :packs => {
      is_short = job.hops < least_hops_to_trade_packs
      crew = if is_short { by_mail(job) } else { trading(job, lane_count) }
      Plan { method: :in_packs(Sketch.new(hop_table)), crew }
    }
    :single => {
      is_short = job.hops < least_hops_to_trade_singly
      Plan { method: :hop_by_hop, crew: if is_short { by_mail(job) } else { trading(job, 1) } }
    }
  }
}

// This balances the time to set a race up against the time that its escapes cost.
fn best_race(hops_in_cage: F64) -> Size {
  (10_000.0 * hops_in_cage).sqrt().to_int_clamped(1000, 250_000)
}

fn trading(job: Job, batch_size: Int) -> Crew {
  Crew { workers: job.workers, batch_size: min(batch_size, most_lanes(job)) }
}

// A helper has two batches out at once. The foreman's are short, so that it sees the mail often.
fn by_mail(job: Job, foreman_batch_size: Int = lane_count) -> Crew {
  batch_size = min(mailed_batch_size, most_lanes(job) / 2)
  if batch_size < 4 { return trading(job, lane_count) }
  Crew { workers: job.workers, batch_size, foreman_batch_size: min(foreman_batch_size, batch_size) }
}

// The most orders that one worker should have out. A lone worker never guesses, and so wastes
// nothing. Others each need a share of the stockpile, and a history that's long enough for their
// guesses to be used.
fn most_lanes(job: Job) -> Int {
  if job.workers == 1 {
    1
  } else {
    max(min(job.stockpile / 2, job.segments / 16) / job.workers, 1)
  }
}
