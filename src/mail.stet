// A mailbox for each worker that the foreman trades for. It holds the worker's next orders, so that
// they're ready when it has finished its last.
import ./dispatcher { Assignment }
import ./segments { Tray }

// The first Int of each operation picks the mailbox.
pub port Mail {
  exchange(worker: Int, edit tray: Tray) -> (Assignment, Bool)

  collect(worker: Int, edit tray: Tray, wants_bell: Bool) -> Bool
    claim tray.worker == old tray.worker

  post(worker: Int, edit tray: Tray) -> Bool
  close(worker: Int)
}

pub locked type Mailbox {
  pub readonly contents: Tray = Tray {},
  worker_waits: Bool = false,
  foreman_waits: Bool = false,
  is_closed: Bool = false,
}
  // No orders lie here while their worker is left asleep.
  claim not (@worker_waits and @contents.load() > 0)

pub fn Mailbox.new() -> Mailbox { Mailbox {} }

pub Mailbox is Mail {
  // The worker leaves its results, and takes its orders. Also returns whether to wake the foreman.
  // A worker that's told to stop gets back any results that the foreman didn't collect.
  pub fn exchange(edit self, _worker: Int, edit tray: Tray) -> (Assignment, Bool) {
    // It gets all of its orders and receipts, and isn't told to wait or stop while it has any work.
    claim tray.has_orders_of(old tray, old @contents) and @contents.has_no_orders()
    claim (result.0 is :simulate) == (tray.load() > 0)
    claim (result.0 is :stop) == (tray.load() == 0 and @is_closed)
    claim result.0 is :stop or @worker_waits == (result.0 is :wait)

    claim if result.0 is :stop {
      tray.has_results_of(old @contents, old tray) and not @contents.has_results()
    } else {
      @contents.has_results_of(old @contents, old tray) and not tray.has_results()
    }

    // A foreman that waits is woken when there are results to collect, or there's room for orders.
    claim result.0 is :stop
      or result.1
        == (old @foreman_waits and ((old tray).has_results() or (old @contents).load() > 0))
    claim @foreman_waits == (old @foreman_waits and not result.1)

    has_news = tray.has_results() or @contents.load() > 0
    @contents.take_results(edit tray)
    tray.take_orders(edit @contents)
    if tray.load() == 0 and @is_closed {
      tray.take_results(edit @contents)
      return (:stop, false)
    }

    @worker_waits = tray.load() == 0
    (
      if @worker_waits { :wait } else { :simulate },
      has_news and replace(edit @foreman_waits, false),
    )
  }

  // The foreman takes the worker's results. Returns false if its last orders are still here.
  pub fn collect(edit self, _worker: Int, edit tray: Tray, wants_bell: Bool) -> Bool {
    claim result == (@contents.load() == 0)
    claim @foreman_waits == wants_bell and @worker_waits == old @worker_waits
    claim tray.has_same_orders(old tray) and @contents.has_same_orders(old @contents)
    claim if result {
      tray.has_results_of(old tray, old @contents) and not @contents.has_results()
    } else {
      tray == old tray and @contents == old @contents
    }

    @foreman_waits = wants_bell
    if @contents.load() > 0 { return false }
    tray.take_results(edit @contents)
    true
  }

  // The foreman leaves orders. Returns whether to wake the worker.
  pub fn post(edit self, _worker: Int, edit tray: Tray) -> Bool {
    claim @contents.has_orders_of(old @contents, old tray) and tray.has_no_orders()
    claim tray.has_same_results(old tray) and @contents.has_same_results(old @contents)
    claim result == (old @worker_waits and @contents.load() > 0)
    claim @worker_waits == (old @worker_waits and not result)

    @contents.take_orders(edit tray)
    @contents.load() > 0 and replace(edit @worker_waits, false)
  }

  pub fn close(edit self, _worker: Int) {
    claim @is_closed and @contents == old @contents

    @is_closed = true
  }
}
