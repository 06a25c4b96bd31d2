// Writes the history to a file as it grows, a row for each point.
import file_changes
import io
import printf
import system
import ./gauge { Point }
import ./material { hop_nanometers }
import ./segments { SegmentHops }
import ./stays
import ./lattice

const header = "segment,time_s,site,x_nm,y_nm,z_nm\n"

// A write for each row would be slow. But no row waits for more than this much of the history, so
// that few are ever held, and a file that has failed is soon noticed.
const most_segments_unwritten = 1024
const most_hops_unwritten = 10_000_000

pub type Trace {
  file: io.File,
  can_be_cut: Bool,
  patience: Size,  // in segments
  due: Size = 0,   // the next write is once the history has this many
  unwritten: Text,
}

pub type InUse { name: Text }

InUse is Shown {
  fn text(self) -> LogLine { "{@name} is in use by another run" }
}

// Whether `path` leads to an ordinary file that standard output has been redirected to.
pub fn is_report_file(path: Path) -> Bool {
  claim never uses files except [files.read]

  io.stat(path)?.kind == :file and io.is_same_file(path, "/dev/stdout")
}

// Replaces what's in the file with the header. An ordinary file is kept from other runs until the
// trace is closed or dropped.
pub fn Trace.create(path: Path, hops: SegmentHops) -> Trace {
  claim never uses files except [is_ordinary, take_over, file_changes.create, Trace.write]
  claim before file_changes.create(created, _) { is_ordinary(created) returned false }
  claim before Trace.write { file_changes.create returned _ or take_over returned _ }

  can_be_cut = is_ordinary(path)
  file = if can_be_cut { take_over(path) } else { file_changes.create(path, durable: false) }
  patience = min(most_segments_unwritten, most_hops_unwritten / hops)
  var trace = Trace { file, can_be_cut, patience, unwritten: header }
  trace.write()
  trace
}

// A missing file will be an ordinary one. /dev/stderr never is, even if it's been redirected to
// one, and only opening it as a stream tells it from that file's own name.
fn is_ordinary(path: Path) -> Bool {
  claim never uses files except [io.stat, Disk.open]

  found = io.stat(path) else return true
  found.kind is :file and Disk.open(:path(path), :to_stream, :default) is not :ok(_)
}

// Opens an ordinary file, and empties it once no other run can have it.
fn take_over(path: Path) -> io.File {
  claim never uses files except [io.open_to_write, reserve, io.File.size, io.File.resize]
  claim before io.File.resize(emptied, _) { reserve(emptied) returned _ }
  claim if succeeds { reserve(result) returned _ }

  file = io.open_to_write(path, durable: false)
  reserve(file)

  // Cutting even an empty file would make ext4 write it out as it's closed.
  if file.size() > 0 { file.resize(0) }
  file
}

// The system frees the lock when the file is closed, however the run ends.
fn reserve(file: io.File) {
  claim never uses files except [io.File.lock]
  claim if succeeds {
    io.File.lock(file, shared: false) returned _
      or io.File.lock failed io.Error { reason: :unsupported | :invalid, .. }
  }

  file.lock(wait: 0s) catch e {
    match e.reason {
      :busy => fail InUse { name: file.name }
      :unsupported | :invalid => {}  // This file system has no locks.
      else => fail e
    }
  }
}

// `segments` is how many the history has now. This blocks for as long as the file does.
pub fn Trace.add(edit self, points: [Point], segments: Size) {
  for point in points { add_row(edit @unwritten, point) }
  if segments < @due or @unwritten.is_empty() { return }
  @write()
  @due = segments + @patience
}

pub fn Trace.close(take self) {
  @write()
  @file.close()
}

// If this fails, an ordinary file keeps only whole lines.
fn Trace.write(edit self) {
  start = @file.size()
  @file.write_at(start, @unwritten) catch e {
    // If even the cut fails, it's still the write's failure that's reported.
    if @can_be_cut {
      @cut_half_line(start) catch _ {}
    }

    fail e
  }

  @unwritten.clear()
}

// `start` is the file's size before the write that failed.
fn Trace.cut_half_line(self, start: Size) {
  // This is none only if another program has changed the file's size.
  arrived = @unwritten.bytes.slice(0, @file.size() - start) else return
  whole = if arrived.find_last('\n') is some(newline) { newline + 1 } else { 0 }
  @file.resize(start + whole)
}

fn add_row(edit text: Text, point: Point) {
  clock = printf.format_double(stays.seconds(point.clock), 'e', 8)
  text.add("{point.segments},{clock},{lattice.name(point.site)}")
  for hop_count in point.moved { text.add(",{(F64(hop_count) * hop_nanometers).to_fixed(1)}") }
  text.push('\n')
}
