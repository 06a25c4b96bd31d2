// Adds up the spliced segments, in memory that doesn't grow with the history.
import arrays
import ./cages { spots_per_cage }
import ./lattice { Site, side, site_count }
import ./ledger { Tally }
import ./segments { Segment }

// How many hops have landed on each site.
pub type Visits { by_place: List<Int> = List.filled(site_count, 0) }
  where by_place.size == site_count

pub fn Visits.new() -> Visits { Visits {} }

pub fn Visits.at(self, site: Site) -> Int { @by_place[cages.place_of(site)] }

// Every hop is one visit.
pub fn Visits.total(self) -> Int { @by_place.sum() }

pub simd fn Visits.add(edit self, tallies: [Tally]) {
  tested claim @total() == old @total() + tallies.sum(tally => tally.total())

  for tally in tallies {
    first = tally.cage() * spots_per_cage
    for k in 0..spots_per_cage { @by_place[first + k] += tally.counts[k] * tally.unit() }
  }
}

// Returns the sites that have been visited, busiest first. Ties are in the order of their names.
pub fn Visits.busiest_sites(self) -> List<Site> {
  var sites = List<Site>()
  for site in 0..site_count {
    if @at(site) > 0 { sites.push(site) }
  }

  sites.sort_by_int(site => -@at(site))
  sites
}

pub type History {
  pub readonly start: Site,
  pub readonly end: Site,
  pub readonly segment_count: Size = 0,
  pub readonly visits: Visits = Visits.new(),
  laps: [Int; 3] = [0; 3],
}

pub fn History.new(start: Site) -> History { History { start, end: start } }

// This leaves out the segment's visits. The workers add those up, and hand them in at the end.
pub fn History.append(edit self, segment: Segment) {
  require segment.order.site == @end
  claim @end == segment.end and @segment_count == old @segment_count + 1

  for axis in 0..3 { @laps[axis] += segment.laps[axis] }
  @end = segment.end
  @segment_count += 1
}

pub fn History.add_visits(edit self, visits: Visits) {
  tested claim @visits.total() == old @visits.total() + visits.total()

  for place, count in visits.by_place { @visits.by_place[place] += count }
}

// From the start to the end, in hops along each axis. It doesn't wrap at the cube's faces.
pub fn History.displacement(self) -> [Int; 3] {
  (from, to) = (lattice.coordinates(@start), lattice.coordinates(@end))
  arrays.map([0, 1, 2], axis => @laps[axis] * side + to[axis] - from[axis])
}
