// What a run found, and the checks that it has to pass before it's reported.
import ./deadline { Deadline }
import ./dispatcher { Work }
import ./gauge { Gauge }
import ./history { History }
import ./segments { SegmentHops }
import ./walker { Walks }

// There's a gauge if the run was measured.
pub data Outcome { history: History, work: Work, walks: Walks, gauge: Gauge? }

// No proof follows the threads themselves, so this checks that they've handed everything in. Only a
// bug can make it panic.
pub fn Outcome.check(self, goal: Size, deadline: Deadline?, hops: SegmentHops) {
  claim @has_ended(goal, deadline)
  claim @history.totals.all_visits() == @history.segment_count * hops

  if not @has_ended(goal, deadline) { panic("the history isn't as long as was asked for") }
  if @history.totals.hop_count() != @history.segment_count * hops {
    panic("the visits don't add up to the hops that were asked for")
  }

  if @gauge is some(gauge) and gauge.now.moved != @history.displacement() {
    panic("the gauge has lost track of the ion")
  }
}

// Whether the history has come to its goal, or to its deadline before that.
pub fn Outcome.has_ended(self, goal: Size, deadline: Deadline?) -> Bool {
  if deadline is none { return @history.segment_count == goal }
  gauge = @gauge else return false
  gauge.deadline == deadline
    and gauge.now.segments == @history.segment_count <= goal
    and (@history.segment_count == goal or gauge.is_out_of_time())
}
