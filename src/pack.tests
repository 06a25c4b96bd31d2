import ./material { Material }

const crystal = Material.new(1)
const hop_tables = [1, 300, 1000, 5000].map(temperature => HopTable.new(crystal, temperature))
const sketches = hop_tables.map(hop_table => Sketch.new(hop_table))

type Heat = Int where 0 <= it < 4
type Length = Int where 1 <= it <= 2 * chunk + 1

fn check_pack(heat: Heat, seed: Int, length: Int, walking: Lanes, counted: Lanes) {
  var pack = Box.of(Pack.new()), ledgers = List.filled(lane_count, Ledger.new())
  starts = List.filled_by(lane_count, lane => random.stream(seed, -lane).below(4096))
  for lane, start in starts { pack.start(lane, start, random.stream(seed, lane)) }
  pack.walk(hop_tables[heat], sketches[heat], length, walking, counted, edit ledgers)

  for lane in each_lane(walking) {
    var plain = Ledger.new(), rng = random.stream(seed, lane), last = hops.arriving(starts[lane])
    for _ in 0..length {
      last = hop_tables[heat].next(last, u32(rng.next() >> 32))
      plain.record(last)
    }

    expect pack.places[lane] == hops.destination(last)
    if (counted >> lane) & 1 == 1 { expect ledgers[lane].close() == plain.close() }
  }
}

test "each lane walks as its ion does alone" (
  heat: Heat,
  seed: Int,
  length: Length,
  walking: Lanes,
  counted: Lanes,
) {
  check_pack(heat, seed, length, walking, counted & walking)
}

test "a segment can end at any edge of a block, a strip or a chunk" {
  length = each(1, 2, strip, 63, 64, 65, chunk - 1, chunk, chunk + 1, 5 * chunk + 7)
  check_pack(each(0..4), seed: 1, length, walking: 0xffff, counted: 0xffff)
}
