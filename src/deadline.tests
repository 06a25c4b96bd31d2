import ./material { Material }
import ./plain
import ./stays

test "a time is a decimal number, with or without an exponent" {
  (text, seconds) = each(
    ("0.001", 0.001),
    ("2e-6", 2e-6),
    ("1.5E-6", 1.5e-6),
    ("007", 7.0),
    ("+1", 1.0),
    (".5", 0.5),
    ("5.", 5.0),
    ("1e+3", 1000.0),
    ("1e13", 1e13),
    ("0." + "0".repeat(400) + "1e400", 0.1),
  )
  expect parse(text) is some(ticks) and plain.is_close(stays.seconds(ticks), seconds, 1e-15)
}

test "a time that isn't a decimal number above 0 is refused" {
  text = each(
    "0",
    "0.000",
    "+0",
    "0e5",
    "0E5",
    "0e999",
    "-0",
    "-1",
    "-1e-999",
    "-1e999",
    "inf",
    "+inf",
    "infinity",
    "nan",
    "1ms",
    "1s",
    "",
    " 1",
    "1 ",
    ".",
    "e5",
    "1e",
    "1e1.5",
    "1,000",
    "1_000",
    "0x10",
  )
  expect parse(text) is none
}

test "a time that's shorter than a tick is still above 0" {
  expect parse(each("1e-30", "5e-324", "1e-999", "1e-99999999999999999999")) == 1
}

test "a time that's too long to count is never reached" {
  expect parse(each("2e13", "1e300", "1e999", "1e99999999999999999999")) == never_reached
}

test "the segments that are left are counted whole, up to a limit" {
  (clock, left) = each((0, 8), (69, 4), (70, 3), (99, 1), (100, 0), (500, 0))
  expect Deadline { time: 100, pace: 10 }.segments_left(clock, most: 8) == left
  expect Deadline { time: never_reached, pace: 1 }.segments_left(clock, most: 1 << 50) == 1 << 50
}

// A hot ion sees the whole crystal. A cold one only sees its cage, where a hop takes from 0.6 to
// 2.4 times the usual stay.
test "a history is about as long as its deadline guesses" {
  (temperature, fewest, most) = each((230, 120, 480), (1000, 196, 204))
  stops = plain.stops_from(0, count: 200, length: 500, seed: 1, luck: 1, temperature)
  time = parse("{stops[200].seconds}") else panic("it's a time")
  deadline = Deadline.new(time, Stays.new(Material.new(1), temperature), hops: 500)
  expect fewest <= deadline.segments_left(clock: 0, most: 1 << 50) <= most
}
