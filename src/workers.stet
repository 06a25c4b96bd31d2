// Runs the workers, each on a thread of its own.
//
// If segments are long, each worker takes the dispatcher's lock and makes its own trades. With
// short ones, that would keep moving the dispatcher's memory from core to core, which takes longer
// than simulating does. So then worker 0, the foreman, trades for all, and the rest get theirs by
// mail.
import cores
import io
import tasks { Notify }
import ./dispatcher { Assignment, Dispatcher }
import ./history { Totals }
import ./hops { HopTable }
import ./mail { Mail, Mailbox }
import ./outcome { Outcome }
import ./plan { PreparedMethod }
import ./segments { Tray }
import ./trace { Trace }
import ./walker { Walker, Walks, no_walks }

// The runtime starts at most this many threads.
pub type WorkerCount = Int where 1 <= it <= 256

locked port Desk = SharedDispatcher { trade, trade_in_line, hand_in, outcome, close_trace }

// Each worker has a bell of its own, and `idle` has those of the workers that are waiting.
type SharedDispatcher {
  dispatcher: Dispatcher,
  trace: Trace?,
  idle: List<Notify> = [],
  walks: Walks = no_walks,
}

fn SharedDispatcher.trade(edit self, edit tray: Tray, is_busy: Bool) -> Assignment fails io.Error {
  @trade_and_trace(edit tray, is_busy)
}

// Also returns the bell to ring. A worker that gets an assignment wakes one more, and so on until
// one is told to wait. Waking them all at once would have them fight over the lock.
fn SharedDispatcher.trade_in_line(edit self, bell: Notify, edit tray: Tray) -> (Assignment, Notify?)
    fails io.Error {
  assignment = @trade_and_trace(edit tray, is_busy: false)
  @idle.retain(other => other != bell)
  if assignment is not :wait { return (assignment, @idle.pop()) }
  @idle.push(bell)
  (assignment, none)
}

// Both kinds of trade go through this. `trade_in_line` can't just call `trade`, since the claims of
// `work` count the calls of that.
fn SharedDispatcher.trade_and_trace(edit self, edit tray: Tray, is_busy: Bool) -> Assignment {
  assignment = @dispatcher.trade(edit tray, is_busy)
  @trace_rows()
  assignment
}

// This holds the lock as it writes. That keeps the rows in order, and makes the workers wait for a
// slow file, so that rows can't pile up.
fn SharedDispatcher.trace_rows(edit self) {
  gauge = @dispatcher.gauge else return
  if edit @trace is some(trace) {
    trace.add(gauge.rows, gauge.now.segments) catch e {
      @trace = none  // Only one worker reports it.
      fail e
    }
  }

  @dispatcher.forget_rows()
}

fn SharedDispatcher.close_trace(edit self) fails io.Error {
  if @trace.take() is some(trace) { trace.close() }
}

fn SharedDispatcher.hand_in(edit self, totals: Totals, walks: Walks) {
  claim @dispatcher.history.totals.is_sum_of(old @dispatcher.history.totals, totals)

  @dispatcher.add_totals(totals)
  for method, count in walks { @walks[method] += count }
}

fn SharedDispatcher.outcome(self) -> Outcome {
  Outcome {
    history: @dispatcher.history,
    work: @dispatcher.work(),
    walks: @walks,
    gauge: @dispatcher.gauge,
  }
}

// Returns once the history is complete, and all orders have been delivered. If the trace can't be
// written, it ends the program.
pub fn run(
  take dispatcher: Dispatcher,
  walker: Walker,
  hop_table: HopTable,
  method: PreparedMethod,
  take trace: Trace? = none,
) -> Outcome {
  claim result.has_ended(dispatcher.goal, dispatcher.gauge?.deadline)
  claim result.history.totals.all_visits() == result.history.segment_count * walker.length

  goal = dispatcher.goal
  deadline = dispatcher.gauge?.deadline
  has_foreman = dispatcher.crew.has_foreman()
  bells = List.filled_by(dispatcher.crew.workers, _ => Notify.new())
  with Desk = SharedDispatcher { dispatcher, trace }, Mail = bells.map(_ => Mailbox.new()) {
    cores.each(bells.size, worker => {
      role: Role = if not has_foreman { :trader } else if worker == 0 { :foreman } else { :helper }
      station = Station { role, bells, tray: Tray { worker: u8(worker) } }
      work(station, walker, hop_table, method) catch e { quit_over(e) }
    })

    outcome = Desk.outcome()
    outcome.check(goal, deadline, walker.length)
    Desk.close_trace() catch e { quit_over(e) }
    outcome
  }
}

// Failing out of `run` would mean waiting for the other workers, whose segments can take a minute.
fn quit_over(failure: io.Error) -> never {
  tasks.quit(io.report(1, "splice: the trace was lost: {failure}"))
}

type Role = trader | foreman | helper

// How one worker gets its work. The foreman carries the others' trades in `spare`.
type Station { role: Role, bells: [Notify], tray: Tray, spare: Tray = Tray {} }

// One worker's whole job. It only fails if one of its trades couldn't write the trace.
fn work(take station: Station, take walker: Walker, hop_table: HopTable, method: PreparedMethod) {
  // It hands in its totals once, and only after it has filed the receipts of its last trade.
  claim Desk.hand_in.calls.size == if succeeds { 1 } else { 0 }
  claim before Desk.hand_in(totals, _) {
    Desk.trade called
      and (after Desk.trade returned _ { Walker.work_on called })
      and last Walker.work_on(done, _, _, _) returned _
      and totals == done.shelf.totals
  }

  // It doesn't leave while it's only waiting, when more receipts may be on their way.
  claim before Desk.hand_in { last Station.wait_for_assignment returned :stop }

  while station.wait_for_assignment() is :simulate {
    walker.work_on(hop_table, method, edit station.tray)
  }

  if station.role is :foreman { station.close_mail() }

  // This delivers the last results, and collects the last receipts.
  _ = Desk.trade(edit station.tray, is_busy: false)
  walker.work_on(hop_table, method, edit station.tray)
  Desk.hand_in(walker.shelf.totals, walker.walks)
}

fn Station.wait_for_assignment(edit self) -> Assignment {
  claim if succeeds { result is not :wait }

  first = @ask(wants_bell: false)
  if first is not :wait { return first }
  bell = @bells[@tray.worker]
  next = bell.wait_for_item(() => {
    assignment = @ask(wants_bell: true)
    if assignment is :wait { none } else { assignment }
  })

  :ok(assignment) = next else panic("nothing cancels a worker")
  assignment
}

// Bells are rung outside the locks, since the thread that wakes may take this one's core.
fn Station.ask(edit self, wants_bell: Bool) -> Assignment {
  claim after Mail.exchange returned (_, true) { Station.ring(_, 0) called }

  match @role {
    :trader => {
      (assignment, to_wake) = Desk.trade_in_line(@bells[@tray.worker], edit @tray)
      if to_wake is some(other) { other.wake_all() }
      assignment
    }
    :helper => {
      (assignment, wakes_foreman) = Mail.exchange(@tray.worker, edit @tray)
      if wakes_foreman { @ring(0) }
      assignment
    }
    :foreman => @make_rounds(wants_bell)
  }
}

// The foreman takes no orders of its own for as long as it finds helpers waiting.
fn Station.make_rounds(edit self, wants_bell: Bool) -> Assignment {
  claim after Mail.post(helper, _) returned true { Station.ring(_, helper) called }

  loop {
    var is_busy = false
    for helper in 1..@bells.size {
      if @trade_for(u8(helper), wants_bell) {
        @ring(helper)
        is_busy = true
      }
    }

    assignment = Desk.trade(edit @tray, is_busy)
    if not (is_busy and assignment is :wait) { return assignment }
  }
}

// Returns true if the helper was waiting for the orders that it got.
fn Station.trade_for(edit self, helper: u8, wants_bell: Bool) -> Bool {
  // Whatever the dispatcher hands over for a helper goes into that helper's mailbox.
  claim before Desk.trade(tray, _) { tray.worker == helper }
  claim after Desk.trade returned _ { Mail.post called }
  claim before Mail.post(worker, posted) {
    worker == helper and any Desk.trade(traded, _) returned _ { posted == traded }
  }

  claim if succeeds { result == (Mail.post returned true) }

  @spare.worker = helper
  if not Mail.collect(helper, edit @spare, wants_bell) { return false }
  _ = Desk.trade(edit @spare, is_busy: false)
  Mail.post(helper, edit @spare)
}

fn Station.close_mail(self) {
  for helper in 1..@bells.size {
    Mail.close(helper)
    @ring(helper)
  }
}

fn Station.ring(self, worker: Int) { @bells[worker].wake_all() }
