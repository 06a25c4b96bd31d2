import sim
import tasks
import ./gauge { Gauge }
import ./material { Material }
import ./plain
import ./plan { Method }
import ./relay { Relay }
import ./scheduler { Crew }
import ./sketch { Sketch }
import ./stays { Stays }

const hop_table = HopTable.new(Material.new(1), 650)

test "workers that act at once splice the plain version's history" {
  (capacity, batch_size) = each((0, 1), (2, 1), (8, 1), (8, 3))
  crew = Crew { workers: 3, batch_size, foreman_batch_size: each(none, 1) }
  walker = Walker.new(3, 100)
  expected = plain.history_from(0, 24, walker, hop_table)
  simulate(only: [], () => {
    Outcome { history, work, .. } =
      run(Dispatcher.new(0, 24, capacity, crew), walker, hop_table, :hop_by_hop)
    expect history == expected

    // Whatever is reported as simulated has been delivered.
    expect work.running == 0 and work.simulated == 24 + work.discarded + work.left_over
  })
}

const table_sketch = Sketch.new(hop_table)

// The ion escapes from about one in eight of these segments.
const length = 129

fn prepare(method: Method) -> PreparedMethod {
  match method {
    :single => :hop_by_hop
    :packs => :in_packs(table_sketch)
    :swarms => :in_swarms
    :relays => :by_relay(Relay.new(length, longest_race: 1000))
  }
}

test "workers that race with packs, swarms or relays splice the plain version's history" {
  method = each(Method.packs, :swarms, :relays)
  prepared = prepare(method)
  crew = Crew { workers: 3, batch_size: 8, foreman_batch_size: each(none, 6) }
  walker = Walker.new(3, length)
  expected = plain.history_from(0, 40, walker, hop_table)
  simulate(only: [], () => {
    Outcome { history, work, walks, .. } =
      run(Dispatcher.new(0, 40, 32, crew), walker, hop_table, prepared)
    expect history == expected and work.running == 0
    expect walks[Int(method)] > 0 and walks.sum() == work.simulated
  })
}

const timed_stays = Stays.new(Material.new(1), 650)

test "workers that race measure the plain version's history, and nothing else" {
  prepared = prepare(each(Method.all))
  crew = Crew { workers: 3, batch_size: 8, foreman_batch_size: each(none, 6) }
  expected = plain.history_from(0, 40, Walker.new(3, length), hop_table)
  stops = plain.stops_from(0, count: 40, length, seed: 1, luck: 3, temperature: 650)
  simulate(only: [], () => {
    dispatcher = Dispatcher.new(0, 40, 32, crew, Gauge.new(0, 40))
    Outcome { history, gauge, .. } =
      run(dispatcher, Walker.new(3, length, timed_stays), hop_table, prepared)
    expect history == expected
    expect gauge is some(measured) and stops[40].is_at(measured.now)
  })
}

test "workers that race stop at the deadline, and deliver what they had begun" {
  prepared = prepare(each(Method.all))
  crew = Crew { workers: 3, batch_size: 8, foreman_batch_size: each(none, 6) }
  expected = plain.history_from(0, 40, Walker.new(3, length), hop_table)
  stops = plain.stops_from(0, count: 40, length, seed: 1, luck: 3, temperature: 650)
  gauge = Gauge.new(0, 1 << 50, deadline: plain.deadline_during(stops, 40, guess: each(10, 1000)))
  simulate(only: [], () => {
    dispatcher = Dispatcher.new(0, 1 << 50, 32, crew, gauge)
    walker = Walker.new(3, length, timed_stays)
    Outcome { history, work, gauge: measured, .. } = run(dispatcher, walker, hop_table, prepared)
    expect history == expected and measured is some(found) and stops[40].is_at(found.now)
    expect work.running == 0 and work.simulated == 40 + work.discarded + work.left_over
  })
}

test "a lost receipt ends the run, and doesn't shorten the report" {
  var dispatcher = Dispatcher.new(0, 5, 0, Crew { workers: 1, batch_size: 1 }), tray = Tray {}
  var walker = Walker.new(3, 100)
  while dispatcher.trade(edit tray) is :simulate {
    walker.work_on(hop_table, :hop_by_hop, edit tray)
  }

  // The last receipt is on the tray.
  is_lost = each(false, true)
  if not is_lost { walker.work_on(hop_table, :hop_by_hop, edit tray) }
  sim.allow_panics(1)
  hop_count = tasks.isolated(() => {
    some(run(dispatcher, walker, hop_table, :hop_by_hop).history.totals.hop_count())
  }) catch _ {
    none
  }

  expect hop_count == if is_lost { none } else { 500 }
}
