import ./lattice
import ./material { Material }
import ./plain
import ./scheduler { Crew }
import ./segments { Order }

const hop_table = HopTable.new(Material.new(1), 650)

test "workers that act at once splice the plain version's history" {
  (capacity, batch_size) = each((0, 1), (2, 1), (8, 1), (8, 3))
  crew = Crew { workers: 3, batch_size, has_foreman: each(false, true) }
  walker = Walker.new(3, 100)
  expected = plain.history_from(0, 24, walker, hop_table)
  simulate(only: [], () => {
    outcome = run(Dispatcher.new(0, 24, capacity, crew), walker, hop_table, :hop_by_hop)
    expect outcome.history == expected

    // Whatever is reported as simulated has been delivered.
    expect outcome.scouting == 0
    for site in 0..lattice.site_count {
      next = outcome.splicer.next_number(site)
      for number in next - outcome.splicer.queued(site)..next {
        expect not outcome.splicer.awaits(Order { site, number })
      }
    }
  })
}
