// Words what a run found.
import printf
import ./diffusion { Diffusion }
import ./dispatcher { Work }
import ./history { History }
import ./lattice { site_count }
import ./material { hop_nanometers }
import ./plan { Method }
import ./stays { Ticks }
import ./walker { Walks }

// Lists at most `top` of the busiest sites, and gives the history's time if there's a `clock`.
pub fn of_history(history: History, top: Size, clock: Ticks? = none) -> Text {
  busiest = history.totals.busiest_sites()
  hop_count = history.totals.hop_count()
  [x, y, z] = history.displacement()
  straight_hops = (F64(x).powi(2) + F64(y).powi(2) + F64(z).powi(2)).sqrt()

  var text = "History from {lattice.name(history.start)} to {lattice.name(history.end)}\n"
  text += row("segments", history.segment_count.with_commas())
  text += row("hops", hop_count.with_commas())
  if clock is some(ticks) { text += row("time", figure(stays.seconds(ticks)), "s") }
  text += "Distance\n"
  text += row("along the path", nanometers(F64(hop_count)), "nm")
  text += row("start to end", nanometers(straight_hops), "nm")
  text += "Visits\n"
  text += row("sites visited", busiest.size.with_commas(), "of {site_count.with_commas()}")
  for site in busiest.first_items(top) {
    visits = history.totals.visits(site)
    text += row(lattice.name(site), visits.with_commas(), percent(visits, hop_count))
  }

  text
}

// `seconds` is the whole history's time.
pub fn of_diffusion(diffusion: Diffusion, seconds: F64) -> Text {
  var text = "Diffusion\n" + row("time", figure(seconds), "s")
  if diffusion.estimate(seconds) is some(found) {
    mark = if found.is_rough { " (rough: run longer)" } else { "" }
    text += row("coefficient", figure(found.coefficient), "cm2/s{mark}")
    text += row("error", figure(found.error), "cm2/s")
    unit = if found.window == 1 { "segment" } else { "segments" }
    text += row("window", found.window.with_commas(), unit)
  } else {
    text += row("coefficient", "unknown", "(needs more segments)")
  }

  listed = diffusion.listed()
  if not listed.is_empty() {
    text += "Mean squared displacement, by segments in a window\n"
  }

  for windows in listed {
    time = figure(diffusion.window_seconds(windows, seconds))
    note = "nm2 in {time} s ({windows.count.with_commas()} windows)"
    text += row(windows.length.with_commas(), figure(windows.mean()), note)
  }

  text
}

// Unlike the history, these counts depend on the threads' timing.
pub fn of_work(work: Work) -> Text {
  unused = work.discarded + work.left_over

  var text = "Work, in segments, by {work.workers.with_noun("worker", "workers")}\n"
  text += row("simulated", work.simulated.with_commas())
  text += row("unused", unused.with_commas(), percent(unused, work.simulated))
  text += row("  discarded", work.discarded.with_commas())
  text += row("  left over", work.left_over.with_commas())
  text += row("most stockpiled", work.fullest.with_commas(), "of {work.capacity.with_commas()}")
  text
}

pub fn of_walks(walks: Walks) -> Text {
  var text = "Walked, in segments\n"
  for method in Method.all { text += row(method.label, walks[Int(method)].with_commas()) }
  text
}

fn row(label: Str, value: Str, note: Str = "") -> Text {
  line = "  {label.pad_end(16)} {value.pad_start(15)} {note}"
  "{line.trim_end()}\n"
}

fn nanometers(hop_count: F64) -> Text { (hop_count * hop_nanometers).to_fixed(1).with_commas() }

// A measured figure has four significant digits.
fn figure(value: F64) -> Text { printf.format_double(value, 'e', 3) }

fn percent(part: Int, whole: Int) -> Text { "({(100.0 * F64(part) / F64(whole)).to_fixed(1)}%)" }
