import ./material { Material }

// At 120 K, ions are slow to fall into step, and at 700 K they escape in most races.
const crystal = Material.new(1)
const hop_tables = [1, 120, 300, 700].map(temperature => HopTable.new(crystal, temperature))

type Warmth = Int where 0 <= it < 4
type Length = Int where shortest <= it <= 5000
type RaceLength = Int where 2 * shortest <= it <= 5000

fn check_relay(hop_table: HopTable, start: Place, seed: Int, length: Size, longest_race: Size) {
  var ledger = Ledger.new(), plain = Ledger.new(), rng = random.new(seed), same = random.new(seed)
  end = Relay.new(length, longest_race).walk(hop_table, start, edit rng, edit ledger)
  expect end == plain.walk(hop_table, start, edit same, length)
  expect ledger.close() == plain.close()
}

test "a relay gives what going hop by hop does" (
  warmth: Warmth,
  start: Place,
  seed: Int,
  length: Length,
  longest_race: RaceLength,
) {
  check_relay(hop_tables[warmth], start, seed, length, longest_race)
}

test "the shortest relay, and one with long legs, give what going hop by hop does" {
  (length, longest_race) =
    each((shortest, 9999), (2 * shortest + 1, 2 * shortest), (70_001, 40_000))
  check_relay(hop_tables[each(0..4)], start: 9, seed: 1, length, longest_race)
}
