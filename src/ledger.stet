// Counts a segment's visits while it's being simulated, and then packs them small.
import masks
import random
import ./cages { Cage, Place, cage_count, spots_per_cage }
import ./hops { Hop, HopTable }
import ./lattice { site_count }
import ./paths

// One byte of the visits to each spot in a cage. A busy cage has a tally for each byte that its
// counts need, so `counts` are in units of 256 to the power of `rank`.
pub type Tally { label: u16, pub readonly counts: [u8; spots_per_cage] }

type Rank = Int where 0 <= it < 4

fn Tally.new(cage: Cage, rank: Rank, counts: [u8; spots_per_cage]) -> Tally {
  Tally { label: u16(rank * cage_count + cage), counts }
}

pub fn Tally.cage(self) -> Cage { Int(@label) % cage_count }

pub fn Tally.unit(self) -> Int { 1 << (Int(@label) / cage_count % 4 * 8) }

pub spec fn Tally.total(self) -> Int { @counts.sum(count => count * @unit()) }

pub spec fn Tally.visits(self, place: Place) -> Int {
  if cages.cage_of(place) == @cage() { @counts[place % spots_per_cage] * @unit() } else { 0 }
}

// What happened in a segment. These are totals and not hops, so they hardly grow with its length.
pub data Contents {
  tallies: List<Tally>,
  // How many more times the ion left the cube forward than backward, along each axis. A lap takes
  // 16 hops, so they fit.
  laps: [i32; 3],
}

pub spec fn Contents.visits(self, place: Place) -> Int {
  @tallies.sum(tally => tally.visits(place))
}

pub spec fn Contents.hop_count(self) -> Int { @tallies.sum(tally => tally.total()) }

spec data Path { hops: List<Hop> }

// Whether these are the visits and laps of an unbroken path of `length` hops from `start` to `end`.
pub spec fn Contents.lead(self, start: Int, end: Int, length: Int) -> Bool {
  opaque
  any path: Path {
    path.hops.size == length and paths.leads(start, path.hops, end) and @sum_up(path.hops)
  }
}

spec fn Contents.sum_up(self, path: [Hop]) -> Bool {
  (every place in 0..site_count { @visits(place) == paths.visits(path, place) })
    and every axis in 0..3 { @laps[axis] == paths.laps(path, axis) }
}

proof fn lead_by(contents: Contents, start: Int, path: Path, end: Int) {
  require paths.leads(start, path.hops, end), contents.sum_up(path.hops)
  claim contents.lead(start, end, path.hops.size)
}

// Between segments, all of it is zero.
pub type Ledger {
  pub readonly visits: [u32; site_count] = [0; site_count],  // by place
  entered: [u8; cage_count] = [0; cage_count],               // 1 for each cage that has visits
  exits: [u32; 8] = [0; 8],                                  // by `hops.exit_of`
  pub readonly path: ProofOnly<List<Hop>> = proof_only([]),
}

pub fn Ledger.new() -> Ledger {
  claim result.is_blank()

  Ledger {}
}

pub spec fn Ledger.laps(self, axis: Int) -> Int {
  if 0 <= axis < 3 { Int(@exits[2 * axis]) - @exits[2 * axis + 1] } else { 0 }
}

// Whether `close` would find every visit.
pub spec fn Ledger.is_marked(self) -> Bool {
  every place, count in @visits { count == 0 or @entered[place / spots_per_cage] != 0 }
}

// Whether its counts are those of its path.
pub spec fn Ledger.is_true(self) -> Bool {
  @is_marked()
    and @visits.sum() == @path.size
    and (every place, count in @visits { count == paths.visits(@path, place) })
    and every axis in 0..3 { @laps(axis) == paths.laps(@path, axis) }
}

pub spec fn Ledger.is_blank(self) -> Bool { @is_true() and @path.size == 0 }

pub spec fn Ledger.leads(self, start: Int, end: Int) -> Bool {
  @is_true() and paths.leads(start, @path, end)
}

// Whether it's `before` and then `length` more hops, which go from `start` to `end`.
pub spec fn Ledger.goes_on(self, before: Ledger, start: Int, end: Int, length: Int) -> Bool {
  @path.size == before.path.size + length and every origin: Place {
    if before.leads(origin, start) { @leads(origin, end) }
  }
}

// Makes `length` hops, one at a time, and returns where they end.
pub fn Ledger.walk(
  edit self,
  hop_table: HopTable,
  start: Place,
  edit rng: random.Rng,
  length: Size,
) -> Place {
  claim @goes_on(old self, start, result, length)

  var last = hops.arriving(start)
  for done in 0..length {
    invariant @goes_on(old self, start, hops.destination(last), done)

    last = hop_table.next(last, u32(rng.next() >> 32))
    @record(last)
  }

  hops.destination(last)
}

pub inline fn Ledger.record(edit self, hop: Hop) {
  claim @path == old @path + [hop]
  claim if (old self).is_true() { @is_true() }

  place = hops.destination(hop)
  @path = proof_only(@path + [hop])
  @visits[place] += 1
  @entered[cages.cage_of(place)] = 1
  if hops.exit_of(hop) != hops.no_exit { @exits[hops.exit_of(hop)] += 1 }
}

// Records a path that never leaves its cage.
pub inline fn Ledger.record_path(
  edit self,
  cage: Cage,
  visits: [u32; spots_per_cage],
  path: ProofOnly<List<Hop>>,
) {
  claim every start: Place, end: Place {
    if start / spots_per_cage == cage and paths.rattles_with(start, path, end, visits) {
      @goes_on(old self, start, end, path.size)
    }
  }

  @add_visits(cage, visits)
  @path = proof_only(@path + path)
  prove every start: Place, end: Place, origin: Place {
    if start / spots_per_cage == cage
        and paths.rattles_with(start, path, end, visits)
        and (old self).leads(origin, start) {
      @leads(origin, end)
    }
  } by {
    paths.rattling_is_all_in_its_cage(start, path, end)
    prove visits.sum() == path.size
    paths.joins(origin, old @path, start, path, end)
  }
}

inline fn Ledger.add_visits(edit self, cage: Cage, visits: [u32; spots_per_cage]) {
  claim every place, count in old @visits {
    @visits[place]
      == count + if place / spots_per_cage == cage { visits[place % spots_per_cage] } else { 0 }
  }

  claim @visits.sum() == (old @visits).sum() + visits.sum()
  claim if (old self).is_marked() { @is_marked() }

  var sums = @visits_to(cage)
  for k in 0..spots_per_cage { sums[k] += visits[k] }
  for k in 0..spots_per_cage { @visits[cage * spots_per_cage + k] = sums[k] }
  @entered[cage] = 1
}

// A pack counts the places that hops left, and not where they landed. This says that the ledger has
// done so for a path from `origin` to `end`. It also `counts_end` between a trail, which includes
// its last place, and the hop that leaves that place.
pub spec fn Ledger.has_left(self, origin: Int, end: Int, counts_end: Bool) -> Bool {
  opaque
  @is_marked()
    and paths.leads(origin, @path, end)
    and @visits.sum() == @path.size + Int(counts_end)
    and (every place, count in @visits {
      count
        == paths.visits(@path, place) + Int(place == origin) - Int(place == end and not counts_end)
    })
    and every axis in 0..3 { @laps(axis) == paths.laps(@path, axis) }
}

// Like `record_path`, for `visits` that include the path's start.
pub inline fn Ledger.record_trail(
  edit self,
  start: Place,
  visits: [u32; spots_per_cage],
  path: ProofOnly<List<Hop>>,
) {
  claim @path.size == old @path.size + path.size
  claim every origin: Place, end: Place {
    if (old self).has_left(origin, start, counts_end: false)
        and paths.rattles_from(start, path, end, visits) {
      @has_left(origin, end, counts_end: true)
    }
  }

  @add_visits(cages.cage_of(start), visits)
  @path = proof_only(@path + path)
  prove every origin: Place, end: Place {
    if (old self).has_left(origin, start, counts_end: false)
        and paths.rattles_from(start, path, end, visits) {
      @has_left(origin, end, counts_end: true)
    }
  } by {
    paths.rattling_is_all_in_its_cage(start, path, end)
    paths.joins(origin, old @path, start, path, end)
  }
}

// Records all of a hop but its visit.
pub inline fn Ledger.record_exit(edit self, hop: Hop) {
  claim @path == old @path + [hop] and @visits == old @visits
  claim every origin: Place, from: Place {
    if (old self).has_left(origin, from, counts_end: true) and paths.is_hop(from, hop) {
      @has_left(origin, hops.destination(hop), counts_end: false)
    }
  }

  @exits[hops.exit_of(hop)] += 1
  @path = proof_only(@path + [hop])
}

pub fn Ledger.move_visit(edit self, from: Place, to: Place) {
  claim if (old self).has_left(from, to, counts_end: false) { @leads(from, to) }

  @visits[from] -= 1
  @visits[to] += 1
  @entered[cages.cage_of(to)] = 1
}

pub fn Ledger.forget_exits(edit self) {
  claim if @has_no_visits() { @is_blank() }

  @exits = [0; 8]
  @path = proof_only([])
}

pub spec fn Ledger.has_no_visits(self) -> Bool {
  every count in @visits { count == 0 }
}

// Returns all that has been recorded, and forgets it.
pub simd fn Ledger.close(edit self) -> Contents {
  claim if (old self).is_true() { @is_blank() and result.hop_count() == old @path.size }
  claim every start: Place, end: Place {
    if (old self).leads(start, end) { result.lead(start, end, old @path.size) }
  }

  spec path = Path { hops: @path }
  contents = Contents { tallies: @take_tallies(), laps: @take_laps() }
  prove every start: Place, end: Place {
    if (old self).leads(start, end) { contents.lead(start, end, path.hops.size) }
  } by {
    lead_by(contents, start, path, end)
  }

  contents
}

inline fn Ledger.take_tallies(edit self) -> List<Tally> {
  claim if (old self).is_marked() {
    result.sum(tally => tally.total()) == (old @visits).sum()
      and every place, count in old @visits {
        result.sum(tally => tally.visits(place)) == count and @visits[place] == 0
      }
  }

  // The tallies are counted first, since a stockpile of lists with room to spare adds up.
  var entered = [u16(0); cage_count], entered_count: Size = 0, tally_count = 0
  for first in 0..cage_count by 64 {
    invariant every cage in first..cage_count { @entered[cage] == old @entered[cage] }
    invariant every cage in 0..first {
      old @entered[cage] == 0 or is_listed(entered, entered_count, cage)
    }

    var bits = @take_marks(first)
    while bits != 0 {
      invariant every cage in 0..first + 64 {
        old @entered[cage] == 0
          or is_listed(entered, entered_count, cage)
          or has_bit(bits, cage - first)
      }

      cage = first + masks.first_set_bit(bits)
      list_cage(edit entered, entered_count, cage)
      entered_count += 1
      tally_count += ranks_for(@visits_to(cage))
      bits = masks.clear_first_set_bit(bits)
    }
  }

  var tallies = List<Tally>()
  tallies.reserve(tally_count)
  for done, cage in entered[..entered_count] {
    invariant every place, count in old @visits {
      tallies.sum(tally => tally.visits(place)) + @visits[place] == count
        and (@visits[place] == 0
          or (count != 0 and not is_listed(entered, done, place / spots_per_cage)))
    }

    @close_cage(cage, edit tallies)
  }

  tallies
}

spec fn is_listed(cages_found: [u16; cage_count], count: Int, cage: Int) -> Bool {
  any i in 0..min(count, cage_count) { cages_found[i] == cage }
}

inline fn list_cage(edit found: [u16; cage_count], count: Size, cage: Cage) {
  claim count < cage_count and is_listed(found, count + 1, cage)
  claim every other: Cage {
    if is_listed(old found, count, other) { is_listed(found, count + 1, other) }
  }

  found[count] = u16(cage)
}

// Returns a bit for each of 64 cages that has been entered, and forgets that they have.
inline fn Ledger.take_marks(edit self, first: Size) -> u64 {
  require first + 64 <= cage_count
  claim every k in 0..64 { has_bit(result, k) == (old @entered[first + k] != 0) }
  claim every cage in first + 64..cage_count { @entered[cage] == old @entered[cage] }

  bits = masks.bitmask_x64(k => @entered[first + k] != 0)
  for k in 0..64 { @entered[first + k] = 0 }
  bits
}

inline fn Ledger.take_laps(edit self) -> [i32; 3] {
  claim every axis in 0..3 { result[axis] == (old self).laps(axis) and @laps(axis) == 0 }
  claim @path.size == 0

  var laps = [i32(0); 3]
  for axis in 0..3 {
    laps[axis] = i32(Int(@exits[2 * axis]) - @exits[2 * axis + 1])
  }

  @forget_exits()
  laps
}

inline fn Ledger.close_cage(edit self, cage: Cage, edit tallies: List<Tally>) {
  claim every place, count in old @visits {
    moved = if place / spots_per_cage == cage { Int(count) } else { 0 }
    @visits[place] == count - moved
      and tallies.sum(tally => tally.visits(place))
        == (old tallies).sum(tally => tally.visits(place)) + moved
  }

  claim tallies.sum(tally => tally.total()) + @visits.sum()
    == (old tallies).sum(tally => tally.total()) + (old @visits).sum()

  visits = @visits_to(cage)
  for k in 0..spots_per_cage { @visits[cage * spots_per_cage + k] = 0 }
  for rank in 0..ranks_for(visits) {
    var counts = [u8(0); spots_per_cage]
    for k in 0..spots_per_cage { counts[k] = u8.wrap(visits[k] >> (rank * 8)) }
    tallies.push(Tally.new(cage, rank, counts))
  }
}

inline fn Ledger.visits_to(self, cage: Cage) -> [u32; spots_per_cage] {
  var visits = [u32(0); spots_per_cage]
  for k in 0..spots_per_cage { visits[k] = @visits[cage * spots_per_cage + k] }
  visits
}

// How many bytes the largest count needs.
inline fn ranks_for(visits: [u32; spots_per_cage]) -> Int {
  claim 0 <= result <= 4 and every count in visits { count < 1 << (8 * result) }

  var any: u32 = 0
  for k in 0..spots_per_cage { any |= visits[k] }
  any.bit_width().ceil_div(8)
}
