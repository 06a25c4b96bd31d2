// The time on the history's clock that --until waits for.
import big { Integer }
import ./segments { SegmentHops }
import ./stays { Stays, Ticks, ticks_per_second }

pub type Span = Ticks where it >= 1

// The clock starts short of any `time`, so a history always has a segment. `pace` is a guess at how
// long a segment lasts. A bad one wastes work, but can't change the history.
pub data Deadline { time: Span, pace: Span }

pub fn Deadline.new(time: Span, stays: Stays, hops: SegmentHops) -> Deadline {
  Deadline { time, pace: i128(stays.usual()) * hops }
}

// About how many more segments the clock needs, up to `most`. It's 0 only if it needs none.
pub fn Deadline.segments_left(self, clock: Ticks, most: Size) -> Size {
  if clock >= @time { 0 } else { Size(min((@time - clock - 1) / @pace + 1, most)) }
}

// No history lasts this long, since 2^63 of the longest stays come to 2^115 ticks.
const never_reached = i128.max_value()

// Reads a decimal number of seconds. Returns none if it isn't one, or isn't above 0.
pub fn parse(text: Str) -> Span? {
  seconds = text.parse_float() catch e {
    match e {
      :malformed => return none
      :too_large => F64.infinity()
    }
  }

  // This goes by the digits, since 1e-999 is above 0 and its float isn't.
  lower = text.lower_ascii()
  if text.starts_with("-") or not lower.cut('e').0.bytes.any(c => c is '1'..='9') { return none }

  ticks = Integer.from_float((seconds * ticks_per_second).ceil()) else return never_reached
  max(ticks.to_i128() else never_reached, 1)
}
