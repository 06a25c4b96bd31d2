// Says how long hops take. Each takes the mean stay at the site that it leaves.
import ./cages { place_of, spots_per_cage }
import ./lattice { site_count }
import ./ledger { Contents, Tally }
import ./material { Material, WarmKelvin }
import ./segments { Segment }

// Time is counted in whole ticks, so that a long history's sum doesn't drift as a float's would.
// A stay lasts from 10^11 of them in the hottest crystal to 10^15 in the coldest.
pub type Ticks = i128

pub const ticks_per_second = 1e25

pub fn seconds(ticks: Ticks) -> F64 { F64(ticks) / ticks_per_second }

// A tally's worth of these fits in an Int.
const longest_stay = 1 << 52
pub type Stay = Int where 1 <= it <= longest_stay

pub type Stays { by_place: List<Stay> } where by_place.size == site_count

pub fn Stays.new(crystal: Material, temperature: WarmKelvin) -> Stays {
  var by_place = List<Stay>()
  for place in 0..site_count {
    ticks = crystal.stay_seconds(cages.site_at(place), temperature) * ticks_per_second
    by_place.push(ticks.round().to_int(1, longest_stay) else panic("every site has low barriers"))
  }

  Stays { by_place }
}

// What a hop takes on average, in the long run. The ion visits each site in proportion to the sum
// of that site's rates, so this is the harmonic mean.
pub fn Stays.usual(self) -> Stay {
  mean = F64(site_count) / @by_place.sum(stay => 1.0 / F64(stay))
  mean.round().to_int(1, longest_stay) else panic("a mean lies among its stays")
}

// The contents count where the hops landed. They left the same sites, but for the first and last.
pub fn Stays.time_of(self, segment: Segment, contents: Contents) -> Ticks {
  var ticks: Ticks = @by_place[place_of(segment.order.site)] - @by_place[place_of(segment.end)]
  for tally in contents.tallies { ticks += @time_at(tally) }
  ticks
}

inline fn Stays.time_at(self, tally: Tally) -> Ticks {
  first = tally.cage() * spots_per_cage
  var ticks = 0
  for k in 0..spots_per_cage { ticks += tally.counts[k] * @by_place[first + k] }
  i128(ticks) * tally.unit()
}
