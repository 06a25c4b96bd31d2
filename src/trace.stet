// Writes the history to a file as it grows, a row for each point.
import file_changes
import io
import printf
import ./gauge { Point }
import ./material { hop_nanometers }
import ./segments { SegmentHops }
import ./stays
import ./lattice

const header = "segment,time_s,site,x_nm,y_nm,z_nm\n"

// A write for each row would be slow. But no row waits for more than this much of the history, so
// that few are ever held, and a file that has failed is soon noticed.
const most_segments_unwritten = 1024
const most_hops_unwritten = 10_000_000

pub type Trace {
  file: io.File,
  patience: Size,  // in segments
  due: Size = 0,   // the next write is once the history has this many
  unwritten: Text = "",
}

// Whether `path` leads to an ordinary file that standard output has been redirected to.
pub fn is_report_file(path: Path) -> Bool {
  claim never uses files except [files.read]

  io.stat(path)?.kind == :file and io.is_same_file(path, "/dev/stdout")
}

// Replaces what's in the file with the header.
pub fn Trace.create(path: Path, hops: SegmentHops) -> Trace {
  file = file_changes.create(path, durable: false)
  file.add(header)
  Trace { file, patience: min(most_segments_unwritten, most_hops_unwritten / hops) }
}

// `segments` is how many the history has now. This blocks for as long as the file does.
pub fn Trace.add(edit self, points: [Point], segments: Size) {
  for point in points { add_row(edit @unwritten, point) }
  if segments < @due or @unwritten.is_empty() { return }
  @file.add(@unwritten)
  @unwritten.clear()
  @due = segments + @patience
}

pub fn Trace.close(take self) {
  @file.add(@unwritten)
  @file.close()
}

fn add_row(edit text: Text, point: Point) {
  clock = printf.format_double(stays.seconds(point.clock), 'e', 8)
  text.add("{point.segments},{clock},{lattice.name(point.site)}")
  for hop_count in point.moved { text.add(",{(F64(hop_count) * hop_nanometers).to_fixed(1)}") }
  text.push('\n')
}
