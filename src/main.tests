// These tests run the real main on a simulated machine.
import server/scenarios { CommandResult, run_command }
import ./plain

fn with_tool(scene: fn()) {
  scenarios.run(main, autostart: false, settings: ["STET_CORES=4"], scene)
}

fn plain_report(start: lattice.Site, temperature: Kelvin, seed: Int) -> Text {
  hop_table = HopTable.new(Material.new(seed), temperature)
  report.of_history(plain.history_from(start, 60, Walker.new(seed, 25), hop_table), 5)
}

const sample = "--segments 60 --hops 25 --start abc --temperature 900 --seed -7 --top 5"

test "one worker reports the plain version's history, and wastes nothing" with scenarios {
  work = """
    Work, in segments, by 1 worker
      simulated                     60
      unused                         0 (0.0%)
        discarded                    0
        left over                    0
      most stockpiled                0 of 1,024

    """
  with_tool(() => {
    expect run_command("{sample} --workers 1")
      == CommandResult { stdout: plain_report(start: 18, temperature: 900, seed: -7) + work }
  })
}

test "several workers report the same history" with scenarios {
  (options, count) = each(
    ("--workers 4", 4),
    ("--workers 3 --stockpile 0", 3),
    ("--workers 9 --stockpile 2", 4),
    ("", 4),
  )
  with_tool(() => {
    outcome = run_command("{sample} {options}")
    expect outcome.exit_code == 0 and outcome.stderr == ""
    expect outcome.stdout.contains("by {count} workers")
    expect outcome.stdout.cut_text("Work").0 == plain_report(start: 18, temperature: 900, seed: -7)
  })
}

test "options that make no sense are refused" with scenarios {
  (arguments, message) = each(
    ("--start abq", "--start must be three letters from a to p"),
    ("--segments 0", "--segments must be 1 to 1125899906842624"),
    ("--hops 0", "--hops must be 1 to 4294967295"),
    ("--hops 4294967296", "--hops must be 1 to 4294967295"),
    ("--workers 0", "--workers must be 1 to 256"),
    ("--stockpile -1", "--stockpile must be at least 0, and not too large"),
    ("--temperature 0", "--temperature must be at least 1"),
    ("--segments 4294967296 --hops 2147483648", "--segments times --hops must be less than 2^63"),
  )
  with_tool(() => {
    expect run_command(arguments)
      == CommandResult { exit_code: 2, stderr: "splice: {message} (see --help)\n" }
  })
}
