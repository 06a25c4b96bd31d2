import ./material { Material }
import ./plain
import ./scheduler { Crew }

const hop_table = HopTable.new(Material.new(1), 650)

test "workers that act at once splice the plain version's history" {
  (capacity, batch_size) = each((0, 1), (2, 1), (8, 1), (8, 3))
  crew = Crew { workers: 3, batch_size, foreman_batch_size: each(none, 1) }
  walker = Walker.new(3, 100)
  expected = plain.history_from(0, 24, walker, hop_table)
  simulate(only: [], () => {
    (history, work, _) = run(Dispatcher.new(0, 24, capacity, crew), walker, hop_table, :hop_by_hop)
    expect history == expected

    // Whatever is reported as simulated has been delivered.
    expect work.running == 0 and work.simulated == 24 + work.discarded + work.left_over
  })
}
