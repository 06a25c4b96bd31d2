import ./segments { Order, Receipts, Segment, Sighting }

fn order(number: Size) -> Order { Order { site: 0, number } }

fn segment(number: Size) -> Segment { Segment { order: order(number), end: 1 } }

fn orders_tray(number: Size) -> Tray {
  Tray {
    orders: [order(number)],
    scouts: [order(number + 1)],
    receipts: Receipts { spliced: [segment(number)], discarded: [segment(number + 1)] },
  }
}

fn results_tray(number: Size) -> Tray {
  Tray { finished: [segment(number)], sightings: [Sighting { order: order(number + 1), end: 2 }] }
}

test "a waiting worker is woken once, by orders, and gets them all" with Mail = Mailbox.new() {
  var mine = Tray {}, spare = Tray {}
  expect Mail.exchange(1, edit mine) == (:wait, false)
  expect not Mail.post(1, edit spare)

  spare = orders_tray(0)
  expect Mail.post(1, edit spare) and spare == Tray {}
  expect not Mail.post(1, edit spare)
  expect Mail.exchange(1, edit mine) == (:simulate, false) and mine == orders_tray(0)
}

test "the foreman collects nothing until its last orders are taken" with Mail = Mailbox.new() {
  var mine = results_tray(0), spare = orders_tray(2)
  _ = Mail.exchange(1, edit mine)
  _ = Mail.post(1, edit spare)
  expect not Mail.collect(1, edit spare, wants_bell: true) and spare == Tray {}

  // Taking them is news to the foreman, even with no new results.
  expect Mail.exchange(1, edit mine) == (:simulate, true)
  expect Mail.collect(1, edit spare, wants_bell: false) and spare == results_tray(0)
}

test "results wake the foreman once, and only if it asked" with Mail = Mailbox.new() {
  wants_bell = each(false, true)
  var mine = Tray {}, spare = Tray {}
  expect Mail.collect(1, edit spare, wants_bell)
  expect Mail.exchange(1, edit mine) == (:wait, false)
  for number in [0, 2] {
    mine = results_tray(number)
    expect Mail.exchange(1, edit mine) == (:wait, wants_bell and number == 0)
  }
}

test "a closed mailbox hands out its orders, and then gives back the results"
    with Mail = Mailbox.new() {
  var mine = results_tray(0), spare = orders_tray(2)
  _ = Mail.post(1, edit spare)
  Mail.close(1)
  expect Mail.exchange(1, edit mine) == (:simulate, false) and mine == orders_tray(2)

  mine = results_tray(2)
  expect Mail.exchange(1, edit mine) == (:stop, false)
  expect mine.finished.map(done => done.order) == [order(0), order(2)]
  expect mine.sightings.map(sighting => sighting.order) == [order(1), order(3)]
}

test "receipts with no orders wake nobody, and still arrive" with Mail = Mailbox.new() {
  receipts = orders_tray(0).receipts
  var mine = Tray {}, spare = Tray { receipts }
  _ = Mail.exchange(1, edit mine)
  expect not Mail.post(1, edit spare)
  Mail.close(1)
  expect Mail.exchange(1, edit mine) == (:stop, false) and mine == Tray { receipts }
}
