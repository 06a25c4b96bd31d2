// These tests run the real main on a simulated machine.
import file_details
import printf
import server/scenarios { CommandResult, run_command }
import ./diffusion { Diffusion }
import ./material { Kelvin }
import ./plain

fn with_tool(scene: fn()) {
  scenarios.run(main, autostart: false, settings: ["STET_CORES=4"], scene)
}

fn plain_report(start: lattice.Site, temperature: Kelvin, seed: Int) -> Text {
  hop_table = HopTable.new(Material.new(seed), temperature)
  report.of_history(plain.history_from(start, 60, Walker.new(seed, 25), hop_table), 5)
}

const sample = "--segments 60 --hops 25 --start abc --temperature 900 --seed -7 --top 5"

test "one worker reports the plain version's history, and wastes nothing" with scenarios {
  work = """
    Work, in segments, by 1 worker
      simulated                     60
      unused                         0 (0.0%)
        discarded                    0
        left over                    0
      most stockpiled                0 of 1,024

    """
  with_tool(() => {
    expect run_command("{sample} --workers 1")
      == CommandResult { stdout: plain_report(start: 18, temperature: 900, seed: -7) + work }
  })
}

test "several workers report the same history" with scenarios {
  (options, count) = each(
    ("--workers 4", 4),
    ("--workers 3 --stockpile 0", 3),
    ("--workers 9 --stockpile 2", 4),
    ("", 4),
  )
  with_tool(() => {
    outcome = run_command("{sample} {options}")
    expect outcome.exit_code == 0 and outcome.stderr == ""
    expect outcome.stdout.contains("by {count} workers")
    expect outcome.stdout.cut_text("Work").0 == plain_report(start: 18, temperature: 900, seed: -7)
  })
}

// Returns how many segments a verbose report says were walked by that method.
fn walked(stdout: Str, method: Method) -> Int {
  rest = stdout.cut_text(method.label).1 else panic("the report has no such row")
  rest.cut('\n').0.trim().replace(",", "").to_int() else panic("the row has no number")
}

// Runs a history that's long enough for a foreman, and checks that `method` walked most of it.
fn check_method(method: Method, temperature: Kelvin, segments: Int, hops: Int, options: Str) {
  hop_table = HopTable.new(Material.new(1), temperature)
  expected = plain.history_from(0, segments, Walker.new(1, hops), hop_table)
  job = "--segments {segments} --hops {hops} --temperature {temperature}"
  with_tool(() => {
    outcome = run_command("{job} --top 4096 --verbose {options}")
    expect outcome.exit_code == 0 and outcome.stderr == ""
    expect outcome.stdout.cut_text("Work").0 == report.of_history(expected, 4096)
    expect walked(outcome.stdout, method) > segments / 2
  })
}

test "every method reports the plain version's history" with scenarios {
  method = each(Method.all)
  check_method(method, temperature: 500, segments: 2400, hops: 129, "--method {method.name}")
}

// The simulated clock stands still during a trial, so packs and swarms seem to gain all they can.
test "each method that a trial chooses reports the plain version's history" with scenarios {
  (method, temperature, segments, hops) =
    each((Method.packs, 900, 1000, 1001), (:swarms, 300, 2100, 501), (:relays, 300, 50, 20_001))
  check_method(method, temperature, segments, hops, "--workers 2")
}

type FewWorkers = Int where 1 <= it <= 4

// The options that only say how the work is done, and so may change nothing before Work.
data CrewOptions { workers: FewWorkers, stockpile: u8, method: Method }

fn CrewOptions.text(self) -> Text {
  "--workers {@workers} --stockpile {@stockpile} --method {@method.name}"
}

test "--seed chooses the material and --luck the draws, with any workers, stockpile and method" (
  seed: Int,
  luck: Int?,
  crew: CrewOptions,
) with scenarios {
  hop_table = HopTable.new(Material.new(seed), 700)
  expected = plain.history_from(0, 60, Walker.new(luck else seed, 129), hop_table)
  job = "--segments 60 --hops 129 --temperature 700 --top 4096 --seed {seed}"
  chosen_luck = if luck is some(number) { "--luck {number}" } else { "" }
  with_tool(() => {
    outcome = run_command("{job} {crew.text()} {chosen_luck}")
    expect outcome.exit_code == 0 and outcome.stderr == ""
    expect outcome.stdout.cut_text("Work").0 == report.of_history(expected, 4096)
  })
}

test "--diffusion adds the plain version's measures, with any workers, stockpile and method" (
  seed: Int,
  luck: Int,
  start: lattice.Site,
  crew: CrewOptions,
) with scenarios {
  history =
    plain.history_from(start, 90, Walker.new(luck, 129), HopTable.new(Material.new(seed), 2000))
  stops = plain.stops_from(start, count: 90, length: 129, seed, luck, temperature: 2000)
  var diffusion = Diffusion.new(90)
  for stop in stops[1..] { diffusion.add(stop.moved) }
  expected = report.of_history(history, 8) + report.of_diffusion(diffusion, stops[90].seconds)

  job = "--segments 90 --hops 129 --temperature 2000 --start {lattice.name(start)}"
  with_tool(() => {
    outcome = run_command("{job} --seed {seed} --luck {luck} {crew.text()} --diffusion")
    expect outcome.exit_code == 0 and outcome.stderr == ""
    expect outcome.stdout.cut_text("Work").0 == expected
  })
}

test "the owner's example of a trace, which replaces what's there and adds nothing to the report"
    with scenarios {
  job = "--temperature 1000 --segments 5 --hops 1000 --workers 1"
  with_tool(() => {
    scenarios.write_file("path.csv", "an older and longer file\n".repeat(100))
    expect run_command("{job} --every 2 --trace path.csv") == run_command(job)
    expect scenarios.read_file("path.csv") == """
      segment,time_s,site,x_nm,y_nm,z_nm
      0,0.00000000e+00,aaa,0.0,0.0,0.0
      2,2.93968907e-10,mnh,-1.2,-0.9,-2.7
      4,5.90795436e-10,lhi,-1.5,2.1,-2.4
      5,7.33953237e-10,cln,0.6,3.3,-0.9

      """
  })
}

fn check_row(row: Str, segments: Int, stop: plain.Stop) {
  [count, clock, site, x, y, z] = row.split(',').list() else panic("a row has six cells")
  expect count == "{segments}" and site == lattice.name(stop.site)
  expect clock.to_float() is some(seconds) and plain.is_close(seconds, stop.seconds, 1e-8)
  for axis, cell in [x, y, z] { expect cell == (0.3 * F64(stop.moved[axis])).to_fixed(1) }
}

type SmallInterval = Int where 1 <= it <= 70

test "the trace is the plain version's, and the same with any workers, stockpile and method" (
  seed: Int,
  start: lattice.Site,
  interval: SmallInterval?,
  crew: CrewOptions,
) with scenarios {
  stops = plain.stops_from(start, count: 60, length: 129, seed, luck: seed, temperature: 900)
  expected = List.filled_by(61, n => n).filter(n => n % (interval else 1) == 0 or n == 60)
  spacing = if interval is some(number) { "--every {number}" } else { "" }
  job = "--segments 60 --hops 129 --temperature 900 --seed {seed} --start {lattice.name(start)}"
  with_tool(() => {
    expect run_command("{job} {spacing} --trace alone.csv --workers 1").exit_code == 0
    expect run_command("{job} {spacing} --trace crew.csv --diffusion {crew.text()}").exit_code == 0
    written = scenarios.read_file("crew.csv") else panic("there's no trace")
    expect scenarios.read_file("alone.csv") == written
    rows = written.lines()
    expect rows.size == 1 + expected.size
    for i, segments in expected { check_row(rows[1 + i], segments, stops[segments]) }
  })
}

type SmallCount = Int where 1 <= it <= 90

test "--until gives the report and trace of as many --segments as it takes, and the time" (
  luck: Int,
  timely: SmallCount,
  limit: SmallCount?,
  interval: SmallInterval,
  crew: CrewOptions,
) with scenarios {
  stops = plain.stops_from(0, timely, length: 129, seed: 1, luck, temperature: 2000)
  count = min(timely, limit else timely)
  until = "--until {plain.seconds_during(stops, timely)}"
  segments = if limit is some(number) { "--segments {number}" } else { "" }
  job = "--hops 129 --temperature 2000 --luck {luck} --diffusion --every {interval}"
  time = "  time                   {printf.format_double(stops[count].seconds, 'e', 3)} s\n"
  with_tool(() => {
    counted = run_command("{job} --trace counted.csv --segments {count} --workers 1")
    timed = run_command("{job} --trace timed.csv {until} {segments} {crew.text()}")
    expect timed.exit_code == 0 and timed.stderr == ""
    expect timed.stdout.cut_text("Work").0
      == counted.stdout.cut_text("Work").0.replace("Distance\n", "{time}Distance\n")
    expect scenarios.read_file("timed.csv") == scenarios.read_file("counted.csv")
  })
}

// In packs, each of those segments would have 15 others beside it, and take several times as long.
test "a time that takes only a few segments is planned as they would be" with scenarios {
  with_tool(() => {
    outcome = run_command("--until 1e-8 --temperature 1000 --hops 20000 --verbose")
    expect outcome.stdout.contains("  segments                       4\n")
    expect walked(outcome.stdout, :packs) == 0 and walked(outcome.stdout, :single) < 40
  })
}

test "a trace that can't be created ends the run before it starts" with scenarios {
  message = "splice: the trace can't be written: \"missing/path.csv\": no such file or folder\n"
  with_tool(() => {
    expect run_command("--segments 1000000000000 --trace missing/path.csv")
      == CommandResult { exit_code: 1, stderr: message }
  })
}

// With 50 segments, it's the very last write that fails.
test "a disk that fills up ends the run, with one message and no report" with scenarios {
  (segments, crew) = each(
    (50, "--workers 1"),
    (1 << 40, "--workers 1"),
    (1 << 40, "--workers 4"),
    (1 << 40, "--stockpile 4"),
  )
  with_tool(() => {
    scenarios.main_host().edit_disk(disk => { disk.free_bytes = 1000 })
    outcome = run_command("--segments {segments} --hops 1 --method single {crew} --trace path.csv")
    expect outcome.exit_code == 1 and outcome.stdout == ""
    expect outcome.stderr.starts_with("splice: the trace was lost: \"path.csv\": ")
    expect outcome.stderr.lines().size == 1
    expect scenarios.read_file("path.csv") is some(kept)
      and kept.size > 950
      and kept.ends_with("\n")
  })
}

// The first run is paused before each of its file operations in turn, and the second runs then.
test "two runs that trace to one file leave one whole history, whatever their timing"
    with scenarios {
  (name, is_new) =
    each(("path.csv", true), ("soft.csv", true), ("path.csv", false), ("hard.csv", false))
  job = "--hops 1 --method single --workers 1"
  with_tool(() => {
    scenarios.main_host().run_function(() => {
      file_details.make_symlink("path.csv", at: "soft.csv")
      if not is_new {
        io.save("path.csv", "an older and longer file\n".repeat(100))
        file_details.make_hard_link("path.csv", at: "hard.csv")
      }
    })

    scenarios.check_concurrent(
      "{job} --segments 5 --luck 1 --trace path.csv",
      "{job} --segments 3 --luck 2 --trace {name}",
      busy: ["in use"],
    )
  })
}

test "a run with a bad option leaves the trace's file alone" with scenarios {
  bad = each(
    "--every 0",
    "--start abq",
    "--method relays --hops 127",
    "--temperature 229",
    "--odd",
    "--until 0",
  )
  with_tool(() => {
    scenarios.write_file("old.csv", "precious")
    expect run_command("--trace old.csv {bad}").exit_code == 2
    expect run_command("--trace new.csv {bad}").exit_code == 2
    expect scenarios.read_file("old.csv") == "precious" and scenarios.read_file("new.csv") is none
  })
}

test "--help lists the options, and leaves the trace's file alone" with scenarios {
  with_tool(() => {
    outcome = run_command("--trace path.csv {each("--help", "-h")}")
    expect outcome.exit_code == 0 and outcome.stderr == ""
    expect outcome.stdout.starts_with("usage: splice [options]\nSplices one long history")
    expect outcome.stdout.ends_with("(at least 1)\n  -h, --help\n")
    expect scenarios.read_file("path.csv") is none
  })
}

test "--luck takes and refuses what --seed does" with scenarios {
  (value, exit_code) = each(
    ("9223372036854775807", 0),
    ("-9223372036854775808", 0),
    ("9223372036854775808", 2),
    ("-9223372036854775809", 2),
    ("1.5", 2),
    ("lucky", 2),
  )
  with_tool(() => {
    as_seed = run_command("--segments 1 --hops 1 --seed {value}")
    as_luck = run_command("--segments 1 --hops 1 --luck {value}")
    expect as_seed.exit_code == exit_code and as_luck.exit_code == exit_code
    expect as_luck.stdout.is_empty() == (exit_code == 2)
    expect as_luck.stderr == as_seed.stderr.replace("--seed", "--luck")
  })
}

test "options that make no sense are refused" with scenarios {
  (arguments, message) = each(
    ("--start abq", "--start must be three letters from a to p"),
    ("--segments 0", "--segments must be 1 to 1125899906842624"),
    ("--hops 0", "--hops must be 1 to 4294967295"),
    ("--hops 4294967296", "--hops must be 1 to 4294967295"),
    ("--workers 0", "--workers must be 1 to 256"),
    ("--stockpile -1", "--stockpile must be at least 0, and not too large"),
    ("--method relays --hops 127", "--method relays needs --hops of at least 128"),
    ("--diffusion --every 10", "--every needs --trace"),
    ("--every 1", "--every needs --trace"),
    ("--trace path.csv --every 0", "--every must be at least 1"),
    ("--until 0", "--until must be a number of seconds above 0"),
    ("--until -1", "--until must be a number of seconds above 0"),
    ("--until nan", "--until must be a number of seconds above 0"),
    ("--until 1ms", "--until must be a number of seconds above 0"),
    ("--until inf --segments 5", "--until must be a number of seconds above 0"),
    (
      "--until 1 --segments 4294967296 --hops 2147483648",
      "--segments times --hops must be less than 2^63",
    ),
    ("--temperature 0", "--temperature must be at least 230"),
    ("--segments 4294967296 --hops 2147483648", "--segments times --hops must be less than 2^63"),
  )
  with_tool(() => {
    expect run_command(arguments)
      == CommandResult { exit_code: 2, stderr: "splice: {message} (see --help)\n" }
  })
}

test "a run below 230 K is refused, and gives no report" with scenarios {
  arguments = each(
    "--temperature 229 --segments 1 --hops 1",
    "--temperature 170 --segments 1000 --hops 1000000000",
  )
  message = "splice: --temperature must be at least 230 (see --help)\n"
  with_tool(() => {
    expect run_command(arguments) == CommandResult { exit_code: 2, stderr: message }
  })
}
