// Learns where segments lead, and forecasts where the history will run out of them.
//
// It only gives advice. A bad forecast wastes work, but can't change the history.
import random
import ./lattice { Site, site_count }
import ./splicer { Splicer }

// A guess is one of a site's latest ends, which takes constant time and memory.
const remembered_ends = 16

// A site keeps its segments until this many forecasts in a row have missed it. Without that, a
// small stockpile would keep trading one useful segment for another.
const patience = 32

type SiteNotes {
  ends: [u16; remembered_ends] = [0; remembered_ends],  // a ring
  ends_seen: Size = 0,
  last_forecast: Int = 0,  // the latest forecast that reached this site
  passed: Size = 0,        // how many of the site's segments that forecast used up
}

pub type Scheduler {
  rng: random.Rng = random.new(0),
  notes: List<SiteNotes> = List.filled(site_count, SiteNotes {}),
  forecasts: Int = 0,
  // has every site with a delivered segment, to save searching them all
  stocked: Set<Site> = Set(),
} where notes.size == site_count

pub fn Scheduler.new() -> Scheduler { Scheduler {} }

pub fn Scheduler.learn(edit self, start: Site, end: Site) {
  edit notes = @notes[start]
  notes.ends[notes.ends_seen % remembered_ends] = u16(end)
  notes.ends_seen += 1
  @stocked.add(start)
}

// With nothing to go on, the guess is that the ion stays where it is.
fn Scheduler.guess_end(edit self, start: Site) -> Site {
  known = min(@notes[start].ends_seen, remembered_ends)
  if known == 0 { start } else { @notes[start].ends[@rng.below(known)] }
}

// Imagines splicing all that has been requested, with a guess for each end that isn't known yet.
// Returns the site where that runs out, or none if it lasts for the `needed` segments.
pub fn Scheduler.forecast(edit self, splicer: Splicer, needed: Int) -> Site? {
  // The current site comes first.
  claim if needed > 0 and splicer.queued(splicer.current) == 0 { result == splicer.current }

  @forecasts += 1
  var site = splicer.current
  for _ in 0..needed {
    position = @notes[site].pass(@forecasts)
    if position >= splicer.queued(site) { return site }
    site = splicer.end_at(site, position) else @guess_end(site)
  }

  none
}

// Returns the position in the site's queue of the next segment that this forecast would use.
fn SiteNotes.pass(edit self, forecast: Int) -> Size {
  position = if @last_forecast == forecast { @passed } else { 0 }
  @last_forecast = forecast
  @passed = position + 1
  position
}

// Returns the site whose last segment is least likely to be missed, or none if all are worth
// keeping.
pub fn Scheduler.stalest(edit self, splicer: Splicer) -> Site? {
  @stocked.retain(site => splicer.queued(site) > 0)
  var found: Site? = none, oldest = @forecasts - patience
  for site in @stocked {
    if @notes[site].last_forecast <= oldest and splicer.can_discard(site) {
      found = site
      oldest = @notes[site].last_forecast
    }
  }

  found
}
