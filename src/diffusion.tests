import random
import ./plain

// `path` has the start, and the end of each segment.
fn measured(path: [Displacement]) -> Diffusion {
  var diffusion = Diffusion.new(path.size - 1)
  for end in path[1..] { diffusion.add(end) }
  diffusion
}

fn random_path(segments: Int, reach: Int, luck: Int) -> List<Displacement> {
  var rng = random.new(luck), path: List<Displacement> = [[0; 3]]
  for done in 0..segments {
    var next = path[done]
    for axis in 0..3 { next[axis] += rng.below(2 * reach + 1) - reach }
    path.push(next)
  }

  path
}

// The plain version keeps each window's squared distance, in nm².
fn plain_squares(path: [Displacement], length: Int) -> List<F64> {
  List.filled_by((path.size - 1) / length, i => {
    (from, to) = (path[i * length], path[(i + 1) * length])
    [0, 1, 2].sum(axis => (0.3 * F64(to[axis] - from[axis])).powi(2))
  })
}

fn mean_of(squares: [F64]) -> F64 { squares.sum() / F64(squares.size) }

type FewSegments = Int where 1 <= it <= 1500
type Reach = Int where 0 <= it <= 6

test "the means and the estimate are those of a plain list of windows" (
  segments: FewSegments,
  reach: Reach,
  luck: Int,
) {
  path = random_path(segments, reach, luck)
  diffusion = measured(path)
  lengths = [1, 2, 4, 8, 16, 32, 64, 128].filter(length => plain_squares(path, length).size >= 20)
  expect diffusion.listed().map(windows => windows.length) == lengths
  for windows in diffusion.listed() {
    squares = plain_squares(path, windows.length)
    expect windows.count == squares.size and plain.is_close(windows.mean(), mean_of(squares), 1e-12)
  }

  // The margin lets a tie count. A mean that's really too small misses by much more.
  window = lengths.first_where(length => {
    squares = plain_squares(path, length)
    mean_of(squares) + 1e-12 >= F64(squares.size).sqrt() / 2.0
  })

  estimate = diffusion.estimate(seconds: 7.0)
  expect estimate?.window == window
  found = estimate else return
  squares = plain_squares(path, found.window)
  expect found.is_rough == (squares.size < 80)
  (mean, count) = (mean_of(squares), F64(squares.size))
  deviation = (squares.sum(square => (square - mean).powi(2)) / (count - 1.0)).sqrt()
  scale = 1e-14 / (6.0 * 7.0 * F64(found.window) / F64(segments))
  expect plain.is_close(found.coefficient, mean * scale, 1e-12)
  expect plain.is_close(found.error, deviation / count.sqrt() * scale, 1e-12)
}

test "a history that ends before its goal measures the same as one with that goal" (
  segments: FewSegments,
  reach: Reach,
  luck: Int,
) {
  path = random_path(segments, reach, luck)
  var cut_short = Diffusion.new(1 << 50)
  for end in path[1..] { cut_short.add(end) }
  expect cut_short.listed() == measured(path).listed()
  expect cut_short.estimate(seconds: 7.0) == measured(path).estimate(seconds: 7.0)
}

// With 36 k² windows, the mean has to be 3 k nm², so the total has to be 1,200 k³ hops².
test "a mean that's just half the root of the count is enough, and the next one down isn't" {
  k = each(1, 2, 7, 1000, 5_000_000)
  (count, total) = (36 * k * k, i128(1200 * k) * k * k)
  expect Windows { length: 1, count, total }.outruns_rattling()
  expect not Windows { length: 1, count, total: total - 1 }.outruns_rattling()
}

test "the longest history has room for windows that go as far as its hops can" {
  expect Diffusion.new(1 << 50).by_length.size == 46
  step = Int.max_value() / 20
  diffusion = measured(List.filled_by(21, done => [0, -done * step, 0]))
  expect plain.is_close(diffusion.listed()[0].mean(), (0.3 * F64(step)).powi(2), 1e-12)
  expect diffusion.estimate(seconds: 1.0)?.error == 0.0
}

// Each segment moves the ion by -3 to 3 hops along each axis, which is a variance of 0.36 nm².
test "a random walk's coefficient is the one that theory gives, to within its error" {
  estimate = measured(random_path(100_000, reach: 3, luck: each(0..5))).estimate(seconds: 100_000.0)
  found = estimate else panic("it's long enough")
  expect (found.coefficient - 0.18e-14).abs() < 3.0 * found.error
  expect found.error < 0.05 * found.coefficient
}
