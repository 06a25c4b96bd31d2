// Runs the workers, each on a thread of its own. They share only the dispatcher, and take its lock
// once for each batch of segments.
import cores
import tasks { Notify }
import ./dispatcher { Assignment, Dispatcher }
import ./history { Totals }
import ./hops { HopTable }
import ./plan { Method }
import ./segments { Tray }
import ./walker { Walker }

// The runtime starts at most this many threads.
pub type WorkerCount = Int where 1 <= it <= 256

locked port Desk = SharedDispatcher { trade, add_totals, outcome }

// Each worker has a bell of its own, and `idle` has those of the workers that are waiting.
type SharedDispatcher { dispatcher: Dispatcher, idle: List<Notify> = [] }

// Also returns the bell to ring. A worker that gets an assignment wakes one more, and so on until
// one is told to wait. Waking them all at once would have them fight over the lock.
fn SharedDispatcher.trade(edit self, bell: Notify, edit tray: Tray) -> (Assignment, Notify?) {
  assignment = @dispatcher.trade(edit tray)
  @idle.retain(other => other != bell)
  if assignment is not :wait { return (assignment, @idle.pop()) }
  @idle.push(bell)
  (assignment, none)
}

fn SharedDispatcher.add_totals(edit self, totals: Totals) { @dispatcher.add_totals(totals) }

fn SharedDispatcher.outcome(self) -> Dispatcher { @dispatcher }

// Returns the dispatcher once its history is complete, and all of its orders have been delivered.
pub fn run(
  take dispatcher: Dispatcher,
  walker: Walker,
  hop_table: HopTable,
  method: Method,
) -> Dispatcher {
  count = dispatcher.crew.workers
  with Desk = SharedDispatcher { dispatcher } {
    cores.each(count, worker => work(u8(worker), walker, hop_table, method))
    Desk.outcome()
  }
}

fn work(worker: u8, take walker: Walker, hop_table: HopTable, method: Method) {
  bell = Notify.new()
  var tray = Tray { worker }
  loop {
    var assignment = trade(bell, edit tray)
    if assignment is :wait { assignment = wait_for_assignment(bell, edit tray) }
    walker.work_on(hop_table, method, edit tray)
    if assignment is :stop { break }
  }

  Desk.add_totals(walker.shelf.totals)
}

// The bell is rung outside the lock, since the thread that wakes may take this one's core.
fn trade(bell: Notify, edit tray: Tray) -> Assignment {
  (assignment, to_wake) = Desk.trade(bell, edit tray)
  if to_wake is some(other) { other.wake_all() }
  assignment
}

fn wait_for_assignment(bell: Notify, edit tray: Tray) -> Assignment {
  next = bell.wait_for_item(() => {
    assignment = trade(bell, edit tray)
    if assignment is :wait { none } else { assignment }
  })

  :ok(assignment) = next else panic("nothing cancels a worker")
  assignment
}
