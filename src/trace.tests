import system { FakeDisk }

with Fs, Disk, FileInfo, FileControl = FakeDisk.new()

fn written() -> Text { io.read_text("path.csv") }

fn row_count() -> Int { written().lines().size - 1 }

test "a trace replaces what was in its file" {
  io.save("path.csv", "an older and longer file\n".repeat(100))
  var trace = Trace.create("path.csv", hops: 1000)
  expect written() == "segment,time_s,site,x_nm,y_nm,z_nm\n"

  far = Point { segments: 1 << 50, clock: 9_999_999_996, site: 4095, moved: [-1, 0, 33_333] }
  trace.add([Point { site: 18 }], segments: 0)
  trace.add([far], segments: 1)
  trace.close()
  expect written() == """
    segment,time_s,site,x_nm,y_nm,z_nm
    0,0.00000000e+00,abc,0.0,0.0,0.0
    1125899906842624,1.00000000e-15,ppp,-0.3,0.0,9999.9

    """
}

test "a file that's in use is refused and left alone, until its trace is closed" {
  var first = Trace.create("path.csv", hops: 1)
  first.add([Point { site: 0 }], segments: 0)
  before = written()
  expect Trace.create("path.csv", hops: 1) fails InUse { .. }
  expect written() == before and row_count() == 1

  first.close()
  _ = Trace.create("path.csv", hops: 1)
  expect row_count() == 0
}

test "a file system that has no locks still gets its trace" {
  io.save("path.csv", "an older and longer file\n".repeat(100))
  FileControl.flock.answer_next(:failed(each(:unsupported, :invalid)))
  _ = Trace.create("path.csv", hops: 1)
  expect written() == header
}

test "a lock that fails in another way leaves the file alone" {
  io.save("path.csv", "precious")
  FileControl.flock.answer_next(:failed(:other))
  expect Trace.create("path.csv", hops: 1) fails io.Error { reason: :other, .. }
  expect written() == "precious"
}

test "a row waits for 1,024 segments or ten million hops at most, even if no other comes" {
  (hops, wait) = each((1, 1024), (100_000, 100), (10_000_000, 1), (4_294_967_295, 0))
  var trace = Trace.create("path.csv", hops)
  trace.add([Point { site: 0 }], segments: 0)
  expect row_count() == 1

  trace.add([Point { site: 1 }], segments: max(wait - 1, 0))
  expect row_count() == if wait == 0 { 2 } else { 1 }
  trace.add([], segments: wait)
  expect row_count() == 2
}

// Traces seven points, in writes of one, three and three rows.
fn trace_in_batches(path: Path) {
  points = List.filled_by(7, n => Point { segments: n, site: n, moved: [n * n * n, 0, -n] })
  var trace = Trace.create(path, hops: 1)
  trace.add(points[..1], segments: 0)
  trace.add(points[1..4], segments: 1024)
  trace.add(points[4..], segments: 1025)
  trace.close()
}

test "wherever the disk fills up, the file keeps just the lines that fit whole" {
  run_as_written()
  trace_in_batches("whole.csv")
  whole = io.read_text("whole.csv")
  room = each(0..whole.size)
  var expected = ""
  for line in whole.lines() {
    if expected.size + line.size + 1 > room { break }
    expected.add("{line}\n")
  }

  Fs.free_bytes = room
  expect trace_in_batches("path.csv") fails io.Error { reason: :full, .. }
  expect written() == expected
}

test "if the half line can't be cut off, the write's failure is still the one that's reported" {
  Fs.free_bytes = 50
  Disk.resize.answer_next(:failed(:other))
  expect trace_in_batches("path.csv") fails io.Error { reason: :full, .. }
  expect Disk.resize.calls.size == 1
}

test "a full disk is noticed, even by the last rows" {
  var trace = Trace.create("path.csv", hops: 1)
  trace.add([Point { site: 0 }], segments: 0)
  Fs.free_bytes = 0
  trace.add([Point { segments: 1, site: 1 }], segments: 1)
  if each(false, true) {
    expect trace.add([], segments: 1024) fails io.Error { reason: :full, .. }
  } else {
    expect trace.close() fails io.Error { reason: :full, .. }
  }
}
