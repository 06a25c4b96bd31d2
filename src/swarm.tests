import ./material { Material }

const crystal = Material.new(1)
const hop_tables = [1, 300, 700].map(temperature => HopTable.new(crystal, temperature))

type Heat = Int where 0 <= it < 3
type PairCount = Int where 0 <= it <= 2 * most_pairs + 1

fn check_swarm(hop_table: HopTable, home: Place, take rngs: List<random.Rng>, pairs: Size) {
  var generators = [streams.unset; 2]
  for member, rng in rngs { streams.set(edit generators[member / 16], member % 16, rng) }
  var swarm = Swarm.new(hop_table, home, generators)
  swarm.walk(pairs)

  for member, edit rng in rngs {
    var last = hops.arriving(home), visits = [u32(0); 8], has_escaped = false
    for _ in 0..2 * pairs {
      last = hop_table.next(last, u32(rng.next() >> 32))
      visits[hops.destination(last) % 8] += 1
      has_escaped = has_escaped or cages.cage_of(hops.destination(last)) != cages.cage_of(home)
    }

    expect swarm.stream(member).stand_in() == rng.stand_in()
    expect swarm.has_escaped(member) == has_escaped
    if not has_escaped {
      expect swarm.place(member) == hops.destination(last) and swarm.visits_of(member) == visits
    }
  }
}

test "each member walks as it does alone, unless it escapes" (
  heat: Heat,
  home: Place,
  seed: Int,
  pairs: PairCount,
) {
  check_swarm(hop_tables[heat], home, List.filled_by(32, i => random.stream(seed, i)), pairs)
}

test "a byte holds the visits of an ion that's stuck on one bond" {
  check_swarm(hop_tables[0], each(0..8), List.filled_by(32, i => random.stream(1, i)), 600)
}

test "a carry in a draw isn't missed" {
  var rngs = List.filled(32, random.new(1))
  rngs[each(0, 31)] = streams.about_to_carry()
  for home in 0..32 { check_swarm(hop_tables[1], home, rngs, 1) }
}
