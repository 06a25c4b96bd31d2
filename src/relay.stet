// Splits one segment of a cold ion into 32 legs, and has a swarm run them all at once.
//
// A leg has to start where the one before it ended, which isn't known yet. But ions that share a
// cage and their draws soon fall into step. So each member has a run-up through the end of the leg
// before its own. If that doesn't get it to the right place, or it escapes, its leg is done again.
import random
import ./cages { Place }
import ./hops { HopTable }
import ./leaps { Leaps }
import ./ledger { Ledger }
import ./streams { Streams }
import ./swarm { Member, Swarm, swarm_size }

const run_up = 64

// The fewest hops that a relay can be made for.
pub const shortest = run_up + 2 * swarm_size

// A segment is some races of 32 legs each, and then a few hops that are left over.
pub type Relay { pub readonly length: Size, races: Size, leg: Size, leaps: List<Leaps> }
  where leaps.size == 2
  claim @leg % 2 == 0

// Longer races take less setting up, but more has to be done again when the ion escapes.
pub fn Relay.new(length: Size, longest_race: Size) -> Relay {
  require length >= shortest and longest_race >= 2 * shortest
  claim result.length == length

  races = length.ceil_div(longest_race)
  leg = (length / races - run_up) / (2 * swarm_size) * 2
  Relay { length, races, leg, leaps: leaps.evenly_spaced(leg, 2) }
}

// Records the segment in the ledger, and returns where it ends.
pub fn Relay.walk(
  self,
  hop_table: HopTable,
  start: Place,
  edit rng: random.Rng,
  edit ledger: Ledger,
) -> Place {
  claim ledger.goes_on(old ledger, start, result, @length)

  var place = start
  for done in 0..@races {
    invariant ledger.goes_on(old ledger, start, place, done * (run_up + swarm_size * @leg))

    place = @race(hop_table, place, edit rng, edit ledger)
  }

  left_over = @length - @races * (run_up + swarm_size * @leg)
  ledger.walk(hop_table, place, edit rng, left_over)
}

fn Relay.race(
  self,
  hop_table: HopTable,
  start: Place,
  edit rng: random.Rng,
  edit ledger: Ledger,
) -> Place {
  claim ledger.goes_on(old ledger, start, result, run_up + swarm_size * @leg)

  generators = [@leaps[0].from(rng), @leaps[1].from(rng)]
  var place = ledger.walk(hop_table, start, edit rng, run_up)
  var heat = @run(hop_table, start, generators)
  for member in 0..swarm_size {
    invariant ledger.goes_on(old ledger, start, place, run_up + member * @leg)
    invariant heat.has_legs_of(@leg)

    // A swarm takes about as long as two legs do hop by hop.
    has_moved = cages.cage_of(place) != cages.cage_of(heat.before.home)
    if has_moved and swarm_size - member > 2 { heat = @run(hop_table, place, generators) }

    if heat.before.place(member) == place and not heat.after.has_escaped(member) {
      ledger.record_path(
        cages.cage_of(place),
        heat.after.visits_of(member),
        proof_only(heat.after.path(member)),
      )
      place = heat.after.place(member)
    } else {
      rng = heat.before.stream(member)
      place = ledger.walk(hop_table, place, edit rng, @leg)
    }
  }

  rng = heat.after.stream(swarm_size - 1)
  place
}

// A swarm before and after its legs.
type Heat { before: Swarm, after: Swarm }

spec fn Heat.has_legs_of(self, length: Int) -> Bool {
  every member: Member {
    @after.leads(member, @before.place(member)) and @after.path(member).size == length
  }
}

fn Relay.run(self, hop_table: HopTable, home: Place, generators: [Streams; 2]) -> Heat {
  claim result.has_legs_of(@leg)

  var swarm = Swarm.new(hop_table, home, generators)
  swarm.walk(run_up / 2)
  swarm.start_counting()
  before = copy swarm
  swarm.walk(@leg / 2)
  Heat { before, after: swarm }
}
