// The command line: its options, and the reasons to refuse them.
import cli
import ./deadline { Span }
import ./gauge { Interval }
import ./lattice { Site }
import ./material { WarmKelvin }
import ./plan { Method }
import ./relay
import ./segments { SegmentHops, max_segments }
import ./trace
import ./workers { WorkerCount }

type SegmentCount = Int where 1 <= it <= max_segments

// Splices one long history of an ion hopping through a made-up material.
pub data Options {
  // how many segments to splice (10000 by default, unless there's --until)
  segments: SegmentCount?,
  // stop once the history's clock reads this, as in 2e-6, or at --segments if that's first
  until: Text?,
  hops: SegmentHops = 100_000,    // how many hops each segment has
  start: Text = "aaa",            // the first site, from aaa to ppp
  temperature: WarmKelvin = 300,  // in kelvins
  seed: Int = 1,                  // chooses the material
  luck: Int?,                     // chooses the ion's random draws (--seed's value by default)
  workers: WorkerCount?,          // the most threads to use, if fewer than one for each core
  stockpile: Size = 1024,         // the most segments that may be ordered ahead of need
  top: Size = 8,                  // how many of the busiest sites to list
  method: Method?,                // how to walk the segments, if not the quickest way
  verbose: Bool,                  // also report how the segments were walked
  diffusion: Bool,                // also report how fast the ion diffuses
  trace: cli.File?,               // write the ion's path to this file, as CSV
  interval: Interval?,            // give the trace a row for every Nth segment (1 by default)
}
  where (segments else 1) <= Int.max_value() / hops,
    "--segments times --hops must be less than 2^63"

Options is cli.Cli {
  until as "--until SECONDS",
  start as "--start SITE",
  method as "--method",
  trace as "--trace FILE",
  interval as "--every N"
}

// The most segments that the history may have.
pub fn Options.goal(self) -> SegmentCount {
  claim if @segments is some(count) { result == count }

  // --until alone allows as many as --segments would.
  claim if @segments is none and @until is not none {
    result * @hops < 1 << 63 and (result == 1 << 50 or (result + 1) * @hops >= 1 << 63)
  }

  @segments else if @until is none { 10_000 } else { min(max_segments, Int.max_value() / @hops) }
}

// Whether the run needs a clock and a gauge, which slow it down if its segments are short.
pub fn Options.is_measured(self) -> Bool { @diffusion or @trace is not none or @until is not none }

// Returns none if the run isn't traced.
pub fn Options.row_interval(self) -> Interval? {
  if @trace is none { none } else { @interval else 1 }
}

// Options that have all been accepted, with --start and --until parsed.
pub type Command {
  pub readonly options: Options,
  pub readonly start: Site,
  pub readonly until: Span?,
}

// Makes each refusal that the options' types don't. It fails with a `cli.Error` for one of those,
// and with an `io.Error` if it can't tell which file --trace names.
pub fn Command.accept(take options: Options) -> Command {
  start =
    lattice.site_named(options.start) else fail refusal("--start must be three letters from a to p")
  until = options.until.map(text => {
    deadline.parse(text) else fail refusal("--until must be a number of seconds above 0")
  })

  if options.method == :relays and options.hops < relay.shortest {
    fail refusal("--method relays needs --hops of at least 128")
  }

  if options.interval is not none and options.trace is none {
    fail refusal("--every needs --trace")
  }

  if options.trace is some(file) and trace.is_report_file(file.path()) {
    fail refusal("--trace must not be the file that the report goes to")
  }

  Command { options, start, until }
}

fn refusal(message: LogLine) -> cli.Error { cli.invalid("splice", message) }
