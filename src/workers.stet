// Runs the workers, each on a thread of its own. They share only the dispatcher, and take its lock
// once for each segment.
import cores
import tasks
import ./dispatcher { Assignment, Dispatcher }
import ./hops { HopTable }
import ./segments { Segment, Walker }

// The runtime starts at most this many threads.
pub type WorkerCount = Int where 1 <= it <= 256

const delivered = tasks.Notify.new()

locked port Desk = SharedDispatcher { trade, outcome }

type SharedDispatcher { dispatcher: Dispatcher }

fn SharedDispatcher.trade(edit self, take finished: Segment?) -> Assignment {
  if finished is not none { delivered.wake_all() }
  @dispatcher.trade(finished)
}

fn SharedDispatcher.outcome(self) -> Dispatcher { @dispatcher }

// Returns the dispatcher once its history is complete, and all of its orders have been delivered.
pub fn run(
  take dispatcher: Dispatcher,
  count: WorkerCount,
  walker: Walker,
  hop_table: HopTable,
) -> Dispatcher {
  with Desk = SharedDispatcher { dispatcher } {
    cores.each(count, _ => work(walker, hop_table))
    Desk.outcome()
  }
}

fn work(take walker: Walker, hop_table: HopTable) {
  var assignment = Desk.trade(none)
  loop {
    assignment = match assignment {
      :simulate(order) => Desk.trade(walker.simulate(hop_table, order))
      :wait => wait_for_assignment()
      :stop => return
    }
  }
}

fn wait_for_assignment() -> Assignment {
  next = delivered.wait_for_item(() => {
    assignment = Desk.trade(none)
    if assignment is :wait { none } else { assignment }
  })

  :ok(assignment) = next else panic("nothing cancels a worker")
  assignment
}
