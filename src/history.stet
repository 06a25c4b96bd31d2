// Adds up the spliced segments, in memory that doesn't grow with the history.
import ./hops
import ./lattice { Site, site_count }
import ./segments { Segment }

pub type History {
  pub readonly start: Site,
  pub readonly end: Site,
  pub readonly segment_count: Size = 0,
  pub readonly hop_count: Int = 0,
  // How many hops have landed on each site.
  pub readonly visits: List<Int> = List.filled(site_count, 0),
  // From the start to the end, in hops along each axis. It doesn't wrap at the cube's faces.
  pub readonly displacement: [Int; 3] = [0; 3],
} where visits.size == site_count
  // Every hop is one visit.
  claim @visits.sum() == @hop_count

pub fn History.new(start: Site) -> History { History { start, end: start } }

pub fn History.append(edit self, segment: Segment) {
  require segment.order.site == @end
  claim @end == segment.end and @segment_count == old @segment_count + 1
  claim @hop_count == old @hop_count + segment.tallies.sum(tally => Int(tally.count))

  for tally in segment.tallies {
    direction = hops.direction_of(tally.hop)
    @displacement[direction.axis] += direction.step * tally.count
    @visits[hops.destination(tally.hop)] += tally.count
    @hop_count += tally.count
  }

  @end = segment.end
  @segment_count += 1
}

// Returns the sites that have been visited, busiest first. Ties are in the order of their names.
pub fn History.busiest_sites(self) -> List<Site> {
  var sites = List<Site>()
  for site in 0..site_count {
    if @visits[site] > 0 { sites.push(site) }
  }

  sites.sort_by(site => -@visits[site])
  sites
}
