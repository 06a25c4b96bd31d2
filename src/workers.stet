// Runs the workers, each on a thread of its own. They share only the dispatcher, and take its lock
// once for each segment.
import cores
import tasks { Notify }
import ./dispatcher { Assignment, Dispatcher }
import ./hops { HopTable }
import ./segments { Segment, Walker }

// The runtime starts at most this many threads.
pub type WorkerCount = Int where 1 <= it <= 256

locked port Desk = SharedDispatcher { trade, outcome }

// Each worker has a bell of its own, and `idle` has those of the workers that are waiting.
type SharedDispatcher { dispatcher: Dispatcher, idle: List<Notify> = [] }

// Also returns the bell to ring. A worker that gets an assignment wakes one more, and so on until
// one is told to wait. Waking them all at once would have them fight over the lock.
fn SharedDispatcher.trade(
  edit self,
  bell: Notify,
  take finished: Segment?,
) -> (Assignment, Notify?) {
  assignment = @dispatcher.trade(finished)
  @idle.retain(other => other != bell)
  if assignment is not :wait { return (assignment, @idle.pop()) }
  @idle.push(bell)
  (assignment, none)
}

fn SharedDispatcher.outcome(self) -> Dispatcher { @dispatcher }

// Returns the dispatcher once its history is complete, and all of its orders have been delivered.
pub fn run(
  take dispatcher: Dispatcher,
  count: WorkerCount,
  walker: Walker,
  hop_table: HopTable,
) -> Dispatcher {
  with Desk = SharedDispatcher { dispatcher } {
    cores.each(count, _ => work(walker, hop_table))
    Desk.outcome()
  }
}

fn work(take walker: Walker, hop_table: HopTable) {
  bell = Notify.new()
  var assignment = trade(bell, none)
  loop {
    assignment = match assignment {
      :simulate(order) => trade(bell, walker.simulate(hop_table, order))
      :wait => wait_for_assignment(bell)
      :stop => return
    }
  }
}

// The bell is rung outside the lock, since the thread that wakes may take this one's core.
fn trade(bell: Notify, take finished: Segment?) -> Assignment {
  (assignment, to_wake) = Desk.trade(bell, finished)
  if to_wake is some(other) { other.wake_all() }
  assignment
}

fn wait_for_assignment(bell: Notify) -> Assignment {
  next = bell.wait_for_item(() => {
    assignment = trade(bell, none)
    if assignment is :wait { none } else { assignment }
  })

  :ok(assignment) = next else panic("nothing cancels a worker")
  assignment
}
