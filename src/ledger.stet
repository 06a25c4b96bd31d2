// Counts a segment's visits while it's being simulated, and then packs them small.
import random
import ./cages { Cage, Place, cage_count, spots_per_cage }
import ./hops { Hop, HopTable }
import ./lattice { Direction, site_count }

// One byte of the visits to each spot in a cage. A busy cage has a tally for each byte that its
// counts need, so `counts` are in units of 256 to the power of `rank`.
pub type Tally { label: u16, pub readonly counts: [u8; spots_per_cage] }

type Rank = Int where 0 <= it < 4

fn Tally.new(cage: Cage, rank: Rank, counts: [u8; spots_per_cage]) -> Tally {
  Tally { label: u16(rank * cage_count + cage), counts }
}

pub fn Tally.cage(self) -> Cage { Int(@label) % cage_count }

pub fn Tally.unit(self) -> Int { 1 << (Int(@label) / cage_count % 4 * 8) }

pub spec fn Tally.total(self) -> Int { @counts.sum(count => count * @unit()) }

pub spec fn Tally.visits(self, place: Place) -> Int {
  if cages.cage_of(place) == @cage() { @counts[place % spots_per_cage] * @unit() } else { 0 }
}

// What happened in a segment. These are totals and not hops, so they hardly grow with its length.
pub data Contents {
  tallies: List<Tally>,
  // How many more times the ion left the cube forward than backward, along each axis. A lap takes
  // 16 hops, so they fit.
  laps: [i32; 3],
}

pub spec fn Contents.visits(self, place: Place) -> Int {
  @tallies.sum(tally => tally.visits(place))
}

pub spec fn Contents.hop_count(self) -> Int { @tallies.sum(tally => tally.total()) }

// Between segments, all of it is zero.
pub type Ledger {
  visits: [u32; site_count] = [0; site_count],  // by place
  entered: [u8; cage_count] = [0; cage_count],  // 1 for each cage that has visits
  exits: [u32; 8] = [0; 8],                     // by `hops.exit_of`
}

pub fn Ledger.new() -> Ledger { Ledger {} }

// Makes `length` hops, one at a time, and returns where they end.
pub fn Ledger.walk(
  edit self,
  hop_table: HopTable,
  start: Place,
  edit rng: random.Rng,
  length: Size,
) -> Place {
  var last = hops.arriving(start)
  for _ in 0..length {
    last = hop_table.next(last, u32(rng.next() >> 32))
    @record(last)
  }

  hops.destination(last)
}

pub inline fn Ledger.record(edit self, hop: Hop) {
  place = hops.destination(hop)
  @visits[place] += 1
  @entered[cages.cage_of(place)] = 1
  if hops.exit_of(hop) != hops.no_exit { @record_exit(hop) }
}

// These three record a segment in bulk.
pub inline fn Ledger.record_stay(edit self, cage: Cage, visits: [u32; spots_per_cage]) {
  var sums = @visits_to(cage)
  for k in 0..spots_per_cage { sums[k] += visits[k] }
  for k in 0..spots_per_cage { @visits[cage * spots_per_cage + k] = sums[k] }
  @entered[cage] = 1
}

pub inline fn Ledger.record_exit(edit self, hop: Hop) { @exits[hops.exit_of(hop)] += 1 }

pub fn Ledger.move_visit(edit self, from: Place, to: Place) {
  @visits[from] -= 1
  @visits[to] += 1
  @entered[cages.cage_of(to)] = 1
}

pub fn Ledger.forget_exits(edit self) { @exits = [0; 8] }

// Returns all that has been recorded, and forgets it.
pub simd fn Ledger.close(edit self) -> Contents {
  // The tallies are counted first, since a stockpile of lists with room to spare adds up.
  var entered = [u16(0); cage_count], entered_count = 0, tally_count = 0
  for first in 0..cage_count by 64 {
    var bits: u64 = 0
    for k in 0..64 {
      bits |= if @entered[first + k] != 0 { u64(1) << k } else { 0 }
    }

    for k in 0..64 { @entered[first + k] = 0 }
    while bits != 0 {
      cage = first + bits.trailing_zeros()
      entered[entered_count] = u16(cage)
      entered_count += 1
      tally_count += ranks_for(@visits_to(cage))
      bits &= bits - 1
    }
  }

  var tallies = List<Tally>()
  tallies.reserve(tally_count)
  for cage in entered[..entered_count] { @close_cage(cage, edit tallies) }

  var laps = [0; 3]
  for direction in Direction.all {
    laps[direction.axis] += direction.step * @exits[Int(direction)]
  }

  @forget_exits()
  Contents { tallies, laps: [i32(laps[0]), i32(laps[1]), i32(laps[2])] }
}

inline fn Ledger.close_cage(edit self, cage: Cage, edit tallies: List<Tally>) {
  visits = @visits_to(cage)
  for k in 0..spots_per_cage { @visits[cage * spots_per_cage + k] = 0 }
  for rank in 0..ranks_for(visits) {
    var counts = [u8(0); spots_per_cage]
    for k in 0..spots_per_cage { counts[k] = u8.wrap(visits[k] >> (rank * 8)) }
    tallies.push(Tally.new(cage, rank, counts))
  }
}

inline fn Ledger.visits_to(self, cage: Cage) -> [u32; spots_per_cage] {
  var visits = [u32(0); spots_per_cage]
  for k in 0..spots_per_cage { visits[k] = @visits[cage * spots_per_cage + k] }
  visits
}

// How many bytes the largest count needs.
inline fn ranks_for(visits: [u32; spots_per_cage]) -> Int {
  var any: u32 = 0
  for k in 0..spots_per_cage { any |= visits[k] }
  any.bit_width().ceil_div(8)
}
