import ./material { Material }
import ./plain

const hop_table = HopTable.new(Material.new(1), 650)

test "workers that act at once splice the plain version's history" {
  capacity = each(0, 2, 8)
  walker = Walker.new(3, 100)
  expected = plain.history_from(0, 24, walker, hop_table)
  simulate(only: [], () => {
    outcome = run(Dispatcher.new(0, 24, capacity), 3, walker, hop_table)
    expect outcome.history == expected
  })
}
