// A mailbox for each worker that the foreman trades for. It holds the worker's next orders, so that
// they're ready when it has finished its last.
import ./dispatcher { Assignment }
import ./segments { Tray }

// The first Int of each operation picks the mailbox.
pub port Mail {
  exchange(worker: Int, edit tray: Tray) -> (Assignment, Bool)
  collect(worker: Int, edit tray: Tray, wants_bell: Bool) -> Bool
  post(worker: Int, edit tray: Tray) -> Bool
  close(worker: Int)
}

pub locked type Mailbox {
  contents: Tray = Tray {},
  worker_waits: Bool = false,
  foreman_waits: Bool = false,
  is_closed: Bool = false,
}

pub fn Mailbox.new() -> Mailbox { Mailbox {} }

pub Mailbox is Mail {
  // The worker leaves its results, and takes its orders. Also returns whether to wake the foreman.
  // A worker that's told to stop gets back any results that the foreman didn't collect.
  fn exchange(edit self, _worker: Int, edit tray: Tray) -> (Assignment, Bool) {
    has_news = tray.has_results() or @contents.load() > 0
    @contents.take_results(edit tray)
    tray.take_orders(edit @contents)
    if tray.load() == 0 and @is_closed {
      tray.take_results(edit @contents)
      return (:stop, false)
    }

    @worker_waits = tray.load() == 0
    (
      if @worker_waits { :wait } else { :simulate },
      has_news and replace(edit @foreman_waits, false),
    )
  }

  // The foreman takes the worker's results. Returns false if its last orders are still here.
  fn collect(edit self, _worker: Int, edit tray: Tray, wants_bell: Bool) -> Bool {
    @foreman_waits = wants_bell
    if @contents.load() > 0 { return false }
    tray.take_results(edit @contents)
    true
  }

  // The foreman leaves orders. Returns whether to wake the worker.
  fn post(edit self, _worker: Int, edit tray: Tray) -> Bool {
    @contents.take_orders(edit tray)
    @contents.load() > 0 and replace(edit @worker_waits, false)
  }

  fn close(edit self, _worker: Int) { @is_closed = true }
}
