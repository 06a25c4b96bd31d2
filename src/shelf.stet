// Holds the contents of the segments that one worker has simulated, until it hears what became of
// them. Moving memory between cores is slow, so the splicer only handles tickets.
import ./history { Totals }
import ./ledger { Contents }

pub type Shelf {
  pub readonly totals: Totals = Totals.new(),  // of the segments that have been spliced
  slots: List<Contents?> = [],
  vacant: List<Size> = [],
}

pub fn Shelf.new() -> Shelf { Shelf {} }

// Returns the slot that it was put in.
pub fn Shelf.put(edit self, take contents: Contents) -> Size {
  if @vacant.pop() is some(slot) {
    @slots[slot] = contents
    return slot
  }

  @slots.push(contents)
  @slots.size - 1
}

pub fn Shelf.count_in(edit self, slot: Size) { @totals.add(@remove(slot)) }

pub fn Shelf.remove(edit self, slot: Size) -> ignorable Contents {
  @vacant.push(slot)
  @slots[slot].take() else panic("a ticket is used only once")
}
