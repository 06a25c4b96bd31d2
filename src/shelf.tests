import sim
import tasks
import ./plain

// Puts a segment that hops up once from the site.
fn Shelf.stock(edit self, site: Site) -> Segment {
  (end, contents) = plain.walk_along(site, [:up])
  @put(0, Order { site, number: 0 }, end, contents)
}

fn Shelf.file_one(edit self, spliced: Segment) {
  var receipts = Receipts { spliced: [spliced] }
  @file(edit receipts)
}

test "only the spliced segments are added up, and the slots are used again" {
  var shelf = Shelf.new()
  (used, dropped, waiting) = (shelf.stock(10), shelf.stock(20), shelf.stock(30))
  var receipts = Receipts { spliced: [used], discarded: [dropped] }
  shelf.file(edit receipts)
  expect shelf.totals.busiest_sites() == [11] and receipts == Receipts {}

  for site in [40, 50] { _ = shelf.stock(site) }
  shelf.file_one(waiting)
  expect shelf.totals.busiest_sites() == [11, 31] and shelf.slots.size == 3
}

test "a second receipt ends the run, even if its slot has been filled again" {
  var shelf = Shelf.new()
  segment = shelf.stock(10)
  shelf.file_one(segment)
  if each(false, true) { expect shelf.stock(20).ticket == segment.ticket }
  sim.allow_panics(1)
  expect tasks.isolated(() => {
    var again = copy shelf
    again.file_one(segment)
  }) fails tasks.StopReport { .. }
}
