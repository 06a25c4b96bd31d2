// Measures how fast the ion diffuses, by cutting its history into windows of 1, 2, 4… segments.
import big { Integer }
import ./lattice { Displacement }
import ./material { hop_angstroms, hop_nanometers }

const fewest_windows = 20
const fewest_sound_windows = 80  // With fewer, an estimate is rough.
const cm2_per_nm2 = 1e-14

// Sums up the finished windows of one length. Squared distances are kept in hops².
pub type Windows {
  pub readonly length: Size,
  pub readonly count: Size = 0,
  start: Displacement = [0; 3],  // of the one that's unfinished
  total: i128 = 0,
  running_mean: F64 = 0.0,
  scatter: F64 = 0.0,  // the sum of the squared deviations, by Welford's method
}

fn Windows.finish_one(edit self, end: Displacement) {
  var square: i128 = 0
  for axis in 0..3 {
    moved = i128(end[axis] - @start[axis])
    square += moved * moved
  }

  @start = end
  @count += 1
  @total += square
  deviation = F64(square) - @running_mean
  @running_mean += deviation / F64(@count)
  @scatter += deviation * (F64(square) - @running_mean)
}

// The mean squared displacement, in nm².
pub fn Windows.mean(self) -> F64 { F64(@total) / F64(@count) * hop_nanometers.powi(2) }

// The standard error of that mean.
fn Windows.error(self) -> F64 {
  (@scatter / F64(@count - 1) / F64(@count)).sqrt() * hop_nanometers.powi(2)
}

// Whether the mean is at least half the square root of the count. Floats could get a tie wrong, so
// this compares the squares of 200 × count times each, which are whole numbers.
fn Windows.outruns_rattling(self) -> Bool {
  mean = Integer.from_i128(@total).mul_int(2 * hop_angstroms * hop_angstroms)
  least_squared = Integer.from_int(@count).pow(3).mul_int(100 * 100)
  mean.pow(2).compare(least_squared) >= 0
}

// `by_length` has each length that could get enough windows, shortest first.
pub type Diffusion { pub readonly segments: Size = 0, by_length: List<Windows> }

// `goal` is the most segments that the history may have.
pub fn Diffusion.new(goal: Size) -> Diffusion {
  claim result.segments == 0

  var by_length = List<Windows>(), length = 1
  while goal / length >= fewest_windows {
    by_length.push(Windows { length })
    length *= 2
  }

  Diffusion { by_length }
}

// Counts the history's next segment, which ends that far from the history's start.
pub fn Diffusion.add(edit self, end: Displacement) {
  claim @segments == old @segments + 1

  @segments += 1
  for edit windows in @by_length {
    // A window can only end where one of half its length does.
    if @segments < (windows.count + 1) * windows.length { break }
    windows.finish_one(end)
  }
}

// The lengths that have enough windows, shortest first.
pub fn Diffusion.listed(self) -> List<Windows> {
  @by_length.filter(windows => windows.count >= fewest_windows)
}

// `seconds` is the whole history's time.
pub fn Diffusion.window_seconds(self, windows: Windows, seconds: F64) -> F64 {
  seconds * F64(windows.length) / F64(@segments)
}

// The coefficient and its error are in cm²/s, and the window in segments.
pub data Estimate { coefficient: F64, error: F64, window: Size, is_rough: Bool }

// Returns none if all the listed windows are too short.
pub fn Diffusion.estimate(self, seconds: F64) -> Estimate? {
  listed = @listed()
  windows = try listed.first_where(windows => windows.outruns_rattling())
  scale = cm2_per_nm2 / (6.0 * @window_seconds(windows, seconds))
  Estimate {
    coefficient: windows.mean() * scale,
    error: windows.error() * scale,
    window: windows.length,
    is_rough: windows.count < fewest_sound_windows,
  }
}
