import sim

fn segment_for(order: Order, end: Site) -> Segment { Segment { order, end } }

fn Splicer.granted(edit self, site: Site) -> Order { @request(site) else panic("it was refused") }

test "a segment that finishes early waits for those that were requested before it" {
  var splicer = Splicer.new(start: 0, capacity: 4)
  first = segment_for(splicer.granted(0), end: 0)
  second = segment_for(splicer.granted(0), end: 1)
  splicer.deliver(second)
  expect splicer.splice() is none
  splicer.deliver(first)
  expect splicer.splice() == first
  expect splicer.splice() == second
  expect splicer.splice() is none
  expect splicer.current == 1
}

test "a full stockpile refuses all but the current site's next segment" {
  var splicer = Splicer.new(start: 0, capacity: 1)
  splicer.deliver(segment_for(splicer.granted(5), end: 5))
  expect splicer.request(6) is none
  expect splicer.request(0) == Order { site: 0, number: 0 }
  expect splicer.request(0) is none
}

// With only three sites, the steps often meet.
type FewSites = Int where 0 <= it < 3
type SmallCapacity = Int where 0 <= it <= 5
type Step = request(FewSites) | finish(which: u8, end: FewSites) | splice

// The model is one list of the orders that haven't been spliced, as they were requested.
data Entry { order: Order, end: Site? }

test "the splicer agrees with a plain list" (capacity: SmallCapacity, steps: List<Step>) {
  var splicer = Splicer.new(start: 0, capacity)
  var entries = List<Entry>(), current: Site = 0, requested = [0; 3]
  for step in steps {
    next = entries.find_where(entry => entry.order.site == current)
    match step {
      :request(site) => {
        has_room = entries.size - Int(next is not none) < capacity
        if has_room or (site == current and next is none) {
          order = Order { site, number: requested[site] }
          expect splicer.request(site) == order
          entries.push(Entry { order, end: none })
          requested[site] += 1
        } else {
          expect splicer.request(site) is none
        }
      }
      :finish(which, end) => if not entries.is_empty() {
        at = Int(which) % entries.size
        expect splicer.awaits(entries[at].order) == (entries[at].end is none)
        if entries[at].end is none {
          entries[at].end = end
          splicer.deliver(segment_for(entries[at].order, end))
        }
      }
      :splice => if next is some(at) and entries[at].end is some(end) {
        expect splicer.splice() == segment_for(entries[at].order, end)
        current = end
        entries.remove(at)
      } else {
        expect splicer.splice() is none
      }
    }

    expect splicer.current == current and splicer.held == entries.size
  }
}

test "only a delivered last segment is discarded, and its number is asked for again" {
  var splicer = Splicer.new(start: 0, capacity: 4)
  splicer.deliver(segment_for(splicer.granted(0), end: 0))
  expect not splicer.can_discard(0) and not splicer.can_discard(1)

  splicer.deliver(segment_for(splicer.granted(1), end: 0))
  last = splicer.granted(1)
  expect not splicer.can_discard(1)

  splicer.deliver(segment_for(last, end: 0))
  splicer.discard(1)
  expect splicer.request(1) == last
}

// The ion may leave a whole stockpile behind in every cage, so the room that each took would add
// up.
test "a queue that's emptied by discards keeps none of its memory" {
  var splicer = Splicer.new(start: 0, capacity: 1000)
  count = each(1, 1000)
  first = bytes_to_order(edit splicer, site: 1, count)
  for number in 0..count {
    splicer.deliver(segment_for(Order { site: 1, number }, end: 1))
  }

  for _ in 0..count { splicer.discard(1) }

  // So it has to grow all over again.
  expect first > 0 and bytes_to_order(edit splicer, site: 1, count) == first
}

fn bytes_to_order(edit splicer: Splicer, site: Site, count: Int) -> Int {
  sim.bytes_allocated(() => for _ in 0..count { _ = splicer.granted(site) })
}
