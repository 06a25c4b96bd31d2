// Adds up the spliced segments, in memory that doesn't grow with the history.
import ./cages { spots_per_cage }
import ./lattice { Site, side, site_count }
import ./ledger { Contents, Tally }
import ./segments { Segment }

// The sum of some segments' contents.
pub type Totals {
  pub readonly by_place: List<Int> = List.filled(site_count, 0),
  pub readonly laps: [Int; 3] = [0; 3],
} where by_place.size == site_count

pub fn Totals.new() -> Totals { Totals {} }

// How many hops have landed on the site.
pub fn Totals.visits(self, site: Site) -> Int { @by_place[cages.place_of(site)] }

// Every hop is one visit.
pub fn Totals.hop_count(self) -> Int {
  claim result == @all_visits()

  @by_place.sum()
}

pub spec fn Totals.all_visits(self) -> Int { @by_place.sum() }

pub spec fn Totals.is_sum_of(self, first: Totals, second: Totals) -> Bool {
  (every place, count in @by_place { count == first.by_place[place] + second.by_place[place] })
    and every axis, laps in @laps { laps == first.laps[axis] + second.laps[axis] }
}

pub simd fn Totals.add(edit self, contents: Contents) {
  claim @all_visits() == old @all_visits() + contents.hop_count()
  claim every place in 0..site_count {
    @by_place[place] == old @by_place[place] + contents.visits(place)
  }

  claim every axis in 0..3 { @laps[axis] == old @laps[axis] + contents.laps[axis] }

  for axis in 0..3 { @laps[axis] += contents.laps[axis] }
  for tally in contents.tallies { @add_tally(tally) }
}

inline fn Totals.add_tally(edit self, tally: Tally) {
  claim @all_visits() == old @all_visits() + tally.total()
  claim every place in 0..site_count {
    @by_place[place] == old @by_place[place] + tally.visits(place)
  }

  first = tally.cage() * spots_per_cage
  for k in 0..spots_per_cage { @by_place[first + k] += tally.counts[k] * tally.unit() }
}

// Returns the sites that have been visited, busiest first. Ties are in the order of their names.
pub fn Totals.busiest_sites(self) -> List<Site> {
  var sites = List<Site>()
  for site in 0..site_count {
    if @visits(site) > 0 { sites.push(site) }
  }

  sites.sort_by_int(site => -@visits(site))
  sites
}

pub type History {
  pub readonly start: Site,
  pub readonly end: Site,
  pub readonly segment_count: Size = 0,
  pub readonly totals: Totals = Totals.new(),
}

pub fn History.new(start: Site) -> History { History { start, end: start } }

// This leaves out the segment's contents. The workers add those up, and hand them in at the end.
pub fn History.append(edit self, segment: Segment) {
  require segment.order.site == @end
  claim @end == segment.end and @segment_count == old @segment_count + 1

  @end = segment.end
  @segment_count += 1
}

pub fn History.add_totals(edit self, totals: Totals) {
  claim @totals.all_visits() == old @totals.all_visits() + totals.all_visits()
  claim @totals.is_sum_of(old @totals, totals)

  for place, count in totals.by_place { @totals.by_place[place] += count }
  for axis in 0..3 { @totals.laps[axis] += totals.laps[axis] }
}

// From the start to the end, in hops along each axis. It doesn't wrap at the cube's faces.
pub fn History.displacement(self) -> [Int; 3] {
  (from, to) = (lattice.coordinates(@start), lattice.coordinates(@end))
  var moved = [0; 3]
  for axis in 0..3 {
    moved[axis] = @totals.laps[axis] * side + to[axis] - from[axis]
  }

  moved
}
