// splice [OPTIONS]
//
// Splices one long history of an ion's hops from short segments, and reports on it.
import cli
import cores
import io
import ./command { Command, Options }
import ./deadline { Deadline }
import ./dispatcher { Dispatcher }
import ./gauge { Gauge }
import ./history { History }
import ./hops { HopTable }
import ./lattice
import ./material { Material }
import ./outcome { Outcome }
import ./plan { Job, Method, Plan }
import ./report
import ./stays { Stays, Ticks }
import ./trace { Trace }
import ./trial { Gains }
import ./walker { Walker }
import ./workers

fn main() -> u8 {
  // A run with a bad option leaves the trace's file alone, and nothing else touches a file.
  claim if cli.report called { Trace.create never called }
  claim never uses files except [trace.is_report_file, Trace.create, Trace.add, Trace.close]

  options = cli.read<Options>("splice", prints_help: false) catch e {
    // cli.report would print the help too, but exits with 101 if it can't.
    return if e.reason is :help { print("help", text_of(e.help)) } else { cli.report(e) }
  }

  command = Command.accept(options) catch e {
    return match e {
      cli.Error(refusal) => cli.report(refusal)
      io.Error(failure) => report_unwritable_trace(failure)
    }
  }

  trace_file = options.trace.map(file => Trace.create(file.path(), options.hops)) catch e {
    return report_unwritable_trace(e)
  }

  print("report", report_on(simulate(command, trace_file), options))
}

fn simulate(command: Command, take trace_file: Trace?) -> Outcome {
  Command { options, start, .. } = command
  crystal = Material.new(options.seed)
  hop_table = HopTable.new(crystal, options.temperature)
  (stays, gauge) = instruments_for(command, crystal)
  Plan { method, crew } = plan_for(options, gauge?.likely_length() else options.goal(), hop_table)
  dispatcher = Dispatcher.new(start, options.goal(), options.stockpile, crew, gauge)
  walker = Walker.new(options.luck else options.seed, options.hops, stays)
  workers.run(dispatcher, walker, hop_table, method, trace_file)
}

// A measured run has both of these, and any other has neither. The walkers time their segments by
// the stays, and the dispatcher's gauge adds those times up.
fn instruments_for(command: Command, crystal: Material) -> (Stays?, Gauge?) {
  Command { options, start, until } = command
  if not options.is_measured() { return (none, none) }
  stays = Stays.new(crystal, options.temperature)
  deadline = until.map(time => Deadline.new(time, stays, options.hops))
  (stays, Gauge.new(start, options.goal(), options.row_interval(), deadline))
}

// `segments` is how many the history is likely to have.
fn plan_for(options: Options, segments: Size, hop_table: HopTable) -> Plan {
  // More threads than cores would only queue for the dispatcher's lock.
  if options.workers is some(most) { cores.at_most(most) }
  job = Job { segments, hops: options.hops, stockpile: options.stockpile, workers: cores.count() }
  Plan.new(options.method else timed_method(job, hop_table), job, hop_table)
}

fn timed_method(job: Job, hop_table: HopTable) -> Method {
  gains = if job.is_worth_a_trial() { trial.measure(hop_table) } else { Gains {} }
  plan.quickest_method(job, gains, hop_table)
}

fn report_on(outcome: Outcome, options: Options) -> Text {
  clock = if options.until is none { none } else { outcome.gauge?.now.clock }
  var text = report.of_history(outcome.history, options.top, clock)
  if options.diffusion and outcome.gauge is some(gauge) {
    text += report.of_diffusion(gauge.diffusion, stays.seconds(gauge.now.clock))
  }

  text += report.of_work(outcome.work)
  if options.verbose { text += report.of_walks(outcome.walks) }
  text
}

fn text_of(lines: [LogLine]) -> Text { lines.map(line => "{line}\n").join("") }

// Returns the exit code. `what` names the text, in the message if it can't be written.
fn print(what: LogLine, text: Str) -> u8 {
  io.write_stdout(text) catch e { return io.report(1, "splice: the {what} was lost: {e}") }

  0
}

fn report_unwritable_trace<E: Shown>(reason: E) -> u8 {
  io.report(1, "splice: the trace can't be written: {reason}")
}

// The claims below are main's, and cover all that it calls. `asked` is the options that it read.

// No history is reported for a run below 230 K, or unless it's as long as was asked for. Its visits
// come to its segments times --hops.
claim before report.of_history(history, _, clock) {
  any cli.read<Options> returned asked {
    asked.temperature >= 230
      and has_asked_length(history, clock, asked)
      and history.totals.all_visits() == history.segment_count * asked.hops
  }
}

// Without --until, the history has --segments segments. With it, the history lasts at least that
// long unless it has as many segments as it may, and wouldn't without its last. Only then is the
// report given a `clock`, which is the history's time.
spec fn has_asked_length(history: History, clock: Ticks?, asked: Options) -> Bool {
  count = history.segment_count
  if asked.until is some(text) {
    any deadline.parse(parsed) returned some(time) {
      any workers.run returned outcome {
        parsed == text
          and outcome.gauge is some(gauge)
          and count == gauge.counted.size
          and 1 <= count <= asked.goal()
          and (gauge.clock_after(count) >= time or count == asked.goal())
          and gauge.clock_after(count - 1) < time
          and clock is some(ticks)
          and ticks == gauge.clock_after(count)
      }
    }
  } else {
    count == (asked.segments else 10_000) and clock is none
  }
}

// The bound that the splicer keeps to is --stockpile, and its history begins at --start. The ion's
// draws come from --luck, or from --seed if there's none.
claim before workers.run(dispatcher, walker, hop_table, _, _) {
  any cli.read<Options> returned asked {
    dispatcher.splicer.capacity == asked.stockpile
      and lattice.site_named(asked.start) == dispatcher.splicer.start
      and walker.luck == (if asked.luck is some(luck) { luck } else { asked.seed })
      and has_asked_material(hop_table, asked)
  }
}

// The ion hops through the material of --seed, at --temperature.
spec fn has_asked_material(hop_table: HopTable, asked: Options) -> Bool {
  any Material.new(seed) returned made {
    any HopTable.new(used, temperature) returned built {
      seed == asked.seed
        and identical(used, made)
        and temperature == asked.temperature
        and hop_table == built
    }
  }
}

// A traced run simulates nothing, even for a timing, until it has its file.
claim before timed_method { is_trace_ready() }
claim before workers.run { is_trace_ready() }

spec fn is_trace_ready() -> Bool {
  any cli.read<Options> returned asked { asked.trace is none or Trace.create returned _ }
}

// The trace only gets a file that has been found not to be the report's.
claim before Trace.create(path, _) { trace.is_report_file(path) returned false }
