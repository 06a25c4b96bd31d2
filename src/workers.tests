import ./lattice
import ./material { Material }
import ./plain

const hop_table = HopTable.new(Material.new(1), 650)

test "workers that act at once splice the plain version's history" {
  (capacity, batch_size) = each((0, 1), (2, 1), (8, 1), (8, 3))
  walker = Walker.new(3, 100)
  expected = plain.history_from(0, 24, walker, hop_table)
  simulate(only: [], () => {
    outcome = run(Dispatcher.new(0, 24, capacity, batch_size), 3, walker, hop_table)
    expect outcome.history == expected

    // Whatever is reported as simulated has been delivered.
    for site in 0..lattice.site_count {
      for position in 0..outcome.splicer.queued(site) {
        expect outcome.splicer.end_at(site, position) is not none
      }
    }
  })
}
