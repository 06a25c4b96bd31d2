// splice [OPTIONS]
//
// Splices one long history of an ion's hops from short segments, and reports on it.
import cli
import io
import ./history { History }
import ./hops { HopTable }
import ./lattice
import ./material { Kelvin, Material }
import ./report
import ./segments { SegmentHops, Walker, max_segments }
import ./splicer { Splicer }

type SegmentCount = Int where 1 <= it <= max_segments

// Splices one long history of an ion hopping through a made-up material.
data Options {
  segments: SegmentCount = 10_000,  // how many segments to splice
  hops: SegmentHops = 100_000,      // how many hops each segment has
  start: Text = "aaa",              // the first site, from aaa to ppp
  temperature: Kelvin = 300,        // in kelvins
  seed: Int = 1,                    // chooses the material and the ion's luck
  top: Size = 8,                    // how many of the busiest sites to list
} where segments <= Int.max_value() / hops, "--segments times --hops must be less than 2^63"

Options is cli.Cli { start as "--start SITE" }

fn main() -> u8 {
  options = cli.read<Options>("splice") catch e { return cli.report(e) }
  start = lattice.site_named(options.start)
    else return cli.report(cli.invalid("splice", "--start must be three letters from a to p"))

  hop_table = HopTable.new(Material.new(options.seed), options.temperature)
  var walker = Walker.new(options.seed, options.hops)
  var splicer = Splicer.new(start, capacity: 0), history = History.new(start)
  for _ in 0..options.segments {
    order = splicer.request(splicer.current) else panic("the current site is never refused")
    splicer.deliver(walker.simulate(hop_table, order))
    history.append(splicer.splice() else panic("it has just been delivered"))
  }

  io.write_stdout(report.of_history(history, options.top)) catch e {
    return io.report(1, "splice: the report was lost: {e}")
  }

  0
}
