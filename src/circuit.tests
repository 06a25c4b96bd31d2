import random
import ./material { Material }
import ./plain

const hop_table = HopTable.new(Material.new(1), 900)

type SmallCapacity = Int where 0 <= it <= 12
type BatchSize = Int where 1 <= it <= 5

// The claims only cover calls that return, so this shows that they do, and get somewhere. Here one
// helper does all the work, and the foreman's steps and its own come in an order that `shuffle`
// picks.
test "a history that goes wholly by mail is the plain version's" (
  luck: Int,
  capacity: SmallCapacity,
  batch_size: BatchSize,
  shuffle: Int,
) {
  crew = Crew { workers: 2, batch_size, foreman_batch_size: 1 }
  var circuit = Circuit.new(1, start: 0, goal: 30, capacity, crew, luck, length: 40)
  var rng = random.new(shuffle)
  while not circuit.dispatcher.is_done() {
    match rng.below(5) {
      0 => circuit.work(hop_table, :hop_by_hop)
      1 => circuit.exchange()
      2 => circuit.collect(wants_bell: false)
      3 => if circuit.spare.load() == 0 { circuit.trade_by_foreman() }
      else => circuit.post()
    }

    expect circuit.walker.shelf.slots.size <= capacity + 1
  }

  circuit.post()
  circuit.close()
  while circuit.mailbox.exchange(1, edit circuit.tray).0 is not :stop {
    circuit.work(hop_table, :hop_by_hop)
  }

  circuit.finish(hop_table, :hop_by_hop)
  circuit.dispatcher.add_totals(circuit.walker.shelf.totals)
  expect circuit.dispatcher.history == plain.history_from(0, 30, Walker.new(luck, 40), hop_table)
}
