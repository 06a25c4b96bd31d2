// splice [OPTIONS]
//
// Splices one long history of an ion's hops from short segments, and reports on it.
import cli
import cores
import io
import ./deadline { Deadline }
import ./dispatcher { Dispatcher }
import ./gauge { Gauge, Interval }
import ./hops { HopTable }
import ./lattice
import ./material { Material, WarmKelvin }
import ./outcome { Outcome }
import ./plan { Job, Plan, Way }
import ./relay
import ./report
import ./segments { SegmentHops, max_segments }
import ./stays { Stays }
import ./trace { Trace }
import ./trial { Gains }
import ./walker { Walker }
import ./workers { WorkerCount }

type SegmentCount = Int where 1 <= it <= max_segments

// Splices one long history of an ion hopping through a made-up material.
data Options {
  // how many segments to splice (10000 by default, unless there's --until)
  segments: SegmentCount?,
  // stop once the history's clock reads this, as in 2e-6, or at --segments if that's first
  until: Text?,
  hops: SegmentHops = 100_000,    // how many hops each segment has
  start: Text = "aaa",            // the first site, from aaa to ppp
  temperature: WarmKelvin = 300,  // in kelvins
  seed: Int = 1,                  // chooses the material
  luck: Int?,                     // chooses the ion's random draws (--seed's value by default)
  workers: WorkerCount?,          // the most threads to use, if fewer than one for each core
  stockpile: Size = 1024,         // the most segments that may be ordered ahead of need
  top: Size = 8,                  // how many of the busiest sites to list
  method: Way?,                   // how to walk the segments, if not the quickest way
  verbose: Bool,                  // also report how the segments were walked
  diffusion: Bool,                // also report how fast the ion diffuses
  trace: cli.File?,               // write the ion's path to this file, as CSV
  interval: Interval?,            // give the trace a row for every Nth segment (1 by default)
}
  where (segments else 1) <= Int.max_value() / hops,
    "--segments times --hops must be less than 2^63"

Options is cli.Cli {
  until as "--until SECONDS",
  start as "--start SITE",
  method as "--method",
  trace as "--trace FILE",
  interval as "--every N"
}

// The most segments that the history may have.
fn Options.goal(self) -> SegmentCount {
  claim if @segments is some(count) { result == count }

  // --until alone allows as many as --segments would.
  claim if @segments is none and @until is not none {
    result * @hops < 1 << 63 and (result == 1 << 50 or (result + 1) * @hops >= 1 << 63)
  }

  @segments else if @until is none { 10_000 } else { min(max_segments, Int.max_value() / @hops) }
}

fn main() -> u8 {
  // No history is reported unless its visits come to its segments times --hops. Without --until, it
  // has --segments of them.
  claim before report.of_history(history, _, _) {
    any cli.read<Options>(_, _, _, _, _) returned asked {
      (asked.until is not none or history.segment_count == (asked.segments else 10_000))
        and history.totals.all_visits() == history.segment_count * asked.hops
    }
  }

  // With --until, the history lasts at least that long unless it has as many segments as it may,
  // and wouldn't without its last. The report is given its time.
  claim before report.of_history(history, _, clock) {
    any cli.read<Options>(_, _, _, _, _) returned asked {
      if asked.until is some(text) {
        any deadline.parse(parsed) returned some(time) {
          any workers.run returned outcome {
            count = history.segment_count
            parsed == text
              and outcome.gauge is some(gauge)
              and count == gauge.counted.size
              and 1 <= count <= asked.goal()
              and (gauge.clock_after(count) >= time or count == asked.goal())
              and gauge.clock_after(count - 1) < time
              and clock is some(ticks)
              and ticks == gauge.clock_after(count)
          }
        }
      } else {
        clock is none
      }
    }
  }

  // The bound that the splicer keeps to is --stockpile, and its history begins at --start.
  claim before workers.run(given, _, _, _, _) {
    any cli.read<Options>(_, _, _, _, _) returned asked {
      given.splicer.capacity == asked.stockpile
        and lattice.site_named(asked.start) == given.splicer.start
    }
  }

  // No history is reported for a run below 230 K.
  claim before report.of_history {
    any cli.read<Options>(_, _, _, _, _) returned asked { asked.temperature >= 230 }
  }

  // The ion hops through the material of --seed, at --temperature.
  claim before workers.run(_, _, given, _, _) {
    any cli.read<Options>(_, _, _, _, _) returned asked {
      any Material.new(seed) returned made {
        any HopTable.new(used, temperature) returned built {
          seed == asked.seed
            and identical(used, made)
            and temperature == asked.temperature
            and given == built
        }
      }
    }
  }

  // Its draws come from --luck, or from --seed if there's none.
  claim before workers.run(_, given, _, _, _) {
    any cli.read<Options>(_, _, _, _, _) returned asked {
      given.luck == if asked.luck is some(luck) { luck } else { asked.seed }
    }
  }

  // A run with a bad option leaves the trace's file alone, and nothing else touches a file.
  claim if cli.report called { Trace.create never called }
  claim never uses files except [trace.is_report_file, Trace.create, Trace.add, Trace.close]

  // The trace only gets a file that has been found not to be the report's.
  claim before Trace.create(path, _) { trace.is_report_file(path) returned false }

  // A traced run simulates nothing until it has its file.
  claim before timed_way {
    any cli.read<Options>(_, _, _, _, _) returned asked {
      asked.trace is none or Trace.create returned _
    }
  }

  claim before workers.run {
    any cli.read<Options>(_, _, _, _, _) returned asked {
      asked.trace is none or Trace.create returned _
    }
  }

  options = cli.read<Options>("splice", prints_help: false) catch e {
    return if e.reason is :help { print_help(e.help) } else { cli.report(e) }
  }

  start = lattice.site_named(options.start)
    else return cli.report(cli.invalid("splice", "--start must be three letters from a to p"))

  until = if options.until is some(text) { deadline.parse(text) } else { none }
  if options.until is not none and until is none {
    return cli.report(cli.invalid("splice", "--until must be a number of seconds above 0"))
  }

  if options.method == :relays and options.hops < relay.shortest {
    return cli.report(cli.invalid("splice", "--method relays needs --hops of at least 128"))
  }

  if options.interval is not none and options.trace is none {
    return cli.report(cli.invalid("splice", "--every needs --trace"))
  }

  trace_file = {
    path = options.trace?.path()
    if path is some(named) and trace.is_report_file(named) {
      clash = cli.invalid("splice", "--trace must not be the file that the report goes to")
      return cli.report(clash)
    }

    path.map(named => Trace.create(named, options.hops))
  } catch e {
    return io.report(1, "splice: the trace can't be written: {e}")
  }

  crystal = Material.new(options.seed)
  hop_table = HopTable.new(crystal, options.temperature)
  is_measured = options.diffusion or options.trace is not none or until is not none
  timing = if is_measured { Stays.new(crystal, options.temperature) } else { none }
  goal = options.goal()
  interval = if options.trace is none { none } else { some(options.interval else 1) }
  gauge = timing.map(known => {
    Gauge.new(start, goal, interval, until.map(time => Deadline.new(time, known, options.hops)))
  })

  // More threads than cores would only queue for the dispatcher's lock.
  if options.workers is some(most) { cores.at_most(most) }
  job = Job {
    segments: gauge?.likely_length() else goal,
    hops: options.hops,
    stockpile: options.stockpile,
    workers: cores.count(),
  }

  way = options.method else timed_way(job, hop_table)
  Plan { method, crew } = Plan.new(way, job, hop_table)
  dispatcher = Dispatcher.new(start, goal, options.stockpile, crew, gauge)
  walker = Walker.new(options.luck else options.seed, options.hops, timing)
  Outcome { history, work, walks, gauge: measured } =
    workers.run(dispatcher, walker, hop_table, method, trace_file)

  clock = if until is none { none } else { measured?.now.clock }
  var text = report.of_history(history, options.top, clock)
  if options.diffusion and measured is some(found) {
    text += report.of_diffusion(found.diffusion, stays.seconds(found.now.clock))
  }

  text += report.of_work(work)
  if options.verbose { text += report.of_walks(walks) }
  io.write_stdout(text) catch e { return io.report(1, "splice: the report was lost: {e}") }

  0
}

// cli.report would print it too, but exits with 101 if it can't.
fn print_help(lines: [LogLine]) -> u8 {
  var text = ""
  for line in lines { text.add("{line}\n") }
  io.write_stdout(text) catch e { return io.report(1, "splice: the help was lost: {e}") }

  0
}

fn timed_way(job: Job, hop_table: HopTable) -> Way {
  gains = if job.is_worth_a_trial() { trial.measure(hop_table) } else { Gains {} }
  plan.quickest_way(job, gains, hop_table)
}
