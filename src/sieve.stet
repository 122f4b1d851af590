// Finds the steps at which a fixed-point cubic is near a whole number, without trying each one.
//
// The steps are cut into stretches. Over each, the cubic is replaced by its tangent line, and the
// window is widened by a bound on their difference, so a line that stays out of the window shows
// that the cubic does.
import hint
import ./euclid { Line, Radius, Strides, Width, Window }

pub const max_steps = 1 << 32
pub type StepCount = Int where 1 <= it <= max_steps

// c0 + c1 t + c2 t^2 + c3 t^3, in fractions of 2^128. Whole numbers are dropped by wrapping around.
pub data Cubic { c0: i128, c1: i128, c2: i128, c3: i128 }

// There were more steps to report than the caller allowed.
pub type TooMany {}

// A stretch of this many steps is quicker to try step by step.
const few_steps = 8

const lines_per_batch = 512

// Returns the distance above the nearest whole number, in fractions of 2^64.
pub fn Cubic.height(self, step: Int) -> Int { Int(@at(step) >> 64) }

fn Cubic.at(self, step: Int) -> i128 {
  t = i128(step)
  @c0 +% t *% (@c1 +% t *% (@c2 +% t *% @c3))
}

fn Cubic.slope_at(self, step: Int) -> i128 {
  t = i128(step)
  @c1 +% t *% (2 *% @c2 +% t *% (3 *% @c3))
}

// Returns, in order, each step below `count` whose height is from -tolerance to tolerance.
pub fn near_steps(cubic: Cubic, count: StepCount, tolerance: Width, limit: Size) -> List<Int> {
  var sieve = Sieve { cubic, tolerance, limit }
  if Bend.of(cubic, count) is some(bend) and bend.best_radius(tolerance) is some(radius) {
    sieve.sweep(count, bend, radius)
  } else {
    sieve.try_each(0, count)
  }

  sieve.found
}

// At d steps from where a tangent touches, the cubic is from low * d^2 to high * d^2 above it.
data Bend { low: i128, high: i128 } where -(1 << 120) <= low <= 0, 0 <= high <= 1 << 120

// Returns none if the cubic bends too sharply for any line to follow it.
fn Bend.of(cubic: Cubic, count: StepCount) -> Bend? {
  // For a tangent at c, the factor is just c2 + c3 (3c + d), and 3c + d is from 0 to 3 * count.
  far_end = try cubic.c2.checked_add(try cubic.c3.checked_mul(3 * count))
  (low, high) = (min(min(cubic.c2, far_end), 0), max(max(cubic.c2, far_end), 0))
  if -(1 << 120) <= low and high <= 1 << 120 { Bend { low, high } } else { none }
}

// Longer stretches are fewer, but need more of Euclid's steps, and more often have to be halved.
// These limits were found by timing, and have no effect on what's found.
fn Bend.best_radius(self, tolerance: Width) -> Radius? {
  for_bend = (F64(2).powi(118) / (F64(@high - @low) + 1.0)).cbrt().to_int_clamped(0, 1 << 28)
  radius = min(for_bend, (1 << 58) / max(tolerance, 1))
  if 2 * radius < few_steps { none } else { radius }
}

// Raising a tangent by `lift` puts it in the middle of the band that holds the cubic.
data Fit { lift: i128, window: Window }

fn Bend.fit(self, radius: Radius, tolerance: Width) -> Fit {
  (lowest, highest) = (@low * radius * radius, @high * radius * radius)
  lift = (lowest + highest) >> 1

  // The line has 64 bits, so its slope is off by under one unit a step. The other two units are for
  // the low bits of its value, of the band and of the height.
  Fit {
    lift,
    window: Window { radius, width: tolerance + Int((highest - lift) >> 64) + radius + 2 },
  }
}

fn Cubic.line_at(self, center: Int, lift: i128) -> Line {
  Line { value: Int((@at(center) +% lift) >> 64), slope: Int(@slope_at(center) >> 64) }
}

// Makes the lines for evenly spaced centers by additions alone. Each array has a polynomial's next
// value and then its differences, which are exact, so the lines are just those of `line_at`.
type Tangents { values: [i128; 4], slopes: [i128; 3] }

fn Tangents.new(cubic: Cubic, first_center: Int, spacing: Int, lift: i128) -> Tangents {
  var values = [i128(0); 4], slopes = [i128(0); 3]
  for i in 0..4 { values[i] = cubic.at(first_center + i * spacing) +% lift }
  for i in 0..3 { slopes[i] = cubic.slope_at(first_center + i * spacing) }
  take_differences(edit values)
  take_differences(edit slopes)
  Tangents { values, slopes }
}

fn take_differences(edit values: [i128]) {
  for order in 1..values.size {
    for i in reverse order..values.size { values[i] -%= values[i - 1] }
  }
}

fn Tangents.fill(edit self, edit lines: [Line]) {
  hint.no_inline()

  var values = @values, slopes = @slopes
  for edit line in lines {
    line = Line { value: Int(values[0] >> 64), slope: Int(slopes[0] >> 64) }
    for i in 0..3 { values[i] +%= values[i + 1] }
    for i in 0..2 { slopes[i] +%= slopes[i + 1] }
  }

  self = Tangents { values, slopes }
}

type Sieve { cubic: Cubic, tolerance: Width, limit: Size, found: List<Int> = [] }

fn Sieve.sweep(edit self, count: StepCount, bend: Bend, radius: Radius) {
  fit = bend.fit(radius, @tolerance)
  length = 2 * radius + 1
  var tangents = Tangents.new(@cubic, radius, length, fit.lift)
  var lines = [Line { value: 0, slope: 0 }; lines_per_batch], strides = Strides {}, start = 0
  while start + length <= count {
    batch_size = min((count - start) / length, lines_per_batch)
    tangents.fill(edit lines[..batch_size])
    var at = 0
    while at < batch_size {
      strides.adapt(lines[at].slope, fit.window)
      cleared = strides.count_clear(lines[at..batch_size], fit.window)
      if cleared == 0 {
        @search_stretch(start + at * length, start + (at + 1) * length, bend, strides)
      }

      at += max(cleared, 1)
    }

    start += batch_size * length
  }

  @search_stretch(start, count, bend, strides)
}

fn Sieve.search_stretch(edit self, start: Int, end: Int, bend: Bend, nearby: Strides) {
  if end - start <= few_steps { return @try_each(start, end) }

  radius = (end - start) / 2
  fit = bend.fit(radius, @tolerance)
  center = start + radius
  line = @cubic.line_at(center, fit.lift)
  var strides = copy nearby
  strides.adapt(line.slope, fit.window)
  match strides.look(line, fit.window) {
    :clear => {}
    :only_at(offset) => if center + offset < end { @try_step(center + offset) }
    :unsure => {
      // Each half has a line that's closer to the cubic.
      @search_stretch(start, center, bend, strides)
      @search_stretch(center, end, bend, strides)
    }
  }
}

fn Sieve.try_each(edit self, start: Int, end: Int) {
  for step in start..end { @try_step(step) }
}

fn Sieve.try_step(edit self, step: Int) {
  if -@tolerance <= @cubic.height(step) <= @tolerance {
    if @found.size == @limit { fail TooMany {} }
    @found.push(step)
  }
}
