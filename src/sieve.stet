// Finds the steps at which a fixed-point cubic is near a whole number, without trying each one.
//
// The steps are cut into stretches. Over each, the cubic is replaced by its tangent line, and the
// window is widened by a bound on their difference, so a line that stays out of the window shows
// that the cubic does.
import ./euclid { Strides }
import ./heights { Line, Radius, Width, Window, enters, product_bound, stays_out, wrapped }

part proofs/sieve

pub const max_steps = 1 << 32
pub type StepCount = Int where 1 <= it <= max_steps

// c0 + c1 t + c2 t^2 + c3 t^3, in fractions of 2^128. Whole numbers are dropped by wrapping around.
pub data Cubic { c0: i128, c1: i128, c2: i128, c3: i128 }

// There were more steps to report than the caller allowed.
pub data TooMany {}

// A stretch of this many steps is quicker to try step by step.
const few_steps = 8

const lines_per_batch = 512

pub spec fn exact_value(cubic: Cubic, t: Int) -> Int {
  cubic.c0 + cubic.c1 * t + cubic.c2 * t * t + cubic.c3 * t * t * t
}

// The distance above the nearest whole number, in fractions of 2^64.
pub spec fn height_of(value: Int) -> Int { wrapped(value >> 64) }

pub spec fn is_near(cubic: Cubic, tolerance: Int, step: Int) -> Bool {
  -tolerance <= height_of(exact_value(cubic, step)) <= tolerance
}

// The list has each near step below `end`, in rising order, and nothing else.
pub spec fn lists_near_steps(steps: [Int], cubic: Cubic, tolerance: Int, end: Int) -> Bool {
  (every step in 0..end {
    if is_near(cubic, tolerance, step) { steps.has(step) }
  })
    and (every step in steps { 0 <= step < end and is_near(cubic, tolerance, step) })
    and (every i in 1..steps.size { steps[i - 1] < steps[i] })
}

pub fn Cubic.height(self, step: Int) -> Int {
  claim result == height_of(exact_value(self, step))

  top_half(@at(step))
}

// Returns the same curve with its steps counted from `start`.
pub fn Cubic.from(self, start: Int) -> Cubic {
  claim is_counted_from(result, self, start)

  proof congruent_multiple(3 *% @c3, 3 * @c3, start)
  Cubic { c0: @at(start), c1: @slope_at(start), c2: horner_step(@c2, start, 3 *% @c3), c3: @c3 }
}

inline fn top_half(value: i128) -> Int {
  claim result == height_of(value)

  Int(value >> 64)
}

fn Cubic.at(self, step: Int) -> i128 {
  claim is_congruent(result, exact_value(self, step))

  linear = horner_step(@c2, step, @c3)
  quadratic = horner_step(@c1, step, linear)
  horner_step(@c0, step, quadratic)
}

fn Cubic.slope_at(self, step: Int) -> i128 {
  claim is_congruent(result, exact_slope(self, step))

  spec inner = 2 * @c2 + step * (3 * @c3)
  linear = horner_step(2 *% @c2, step, 3 *% @c3)
  proof congruent_multiple(3 *% @c3, 3 * @c3, step)
  proof congruent_multiple(linear, inner, step)
  prove exact_slope(self, step) == @c1 + step * inner
  horner_step(@c1, step, linear)
}

inline fn horner_step(coefficient: i128, step: Int, rest: i128) -> i128 {
  claim is_congruent(result, coefficient + step * rest)

  coefficient +% i128(step) *% rest
}

// Returns, in order, each step below `count` whose height is from -tolerance to tolerance.
pub fn near_steps(cubic: Cubic, count: StepCount, tolerance: Width, limit: Size) -> List<Int> {
  claim if succeeds { lists_near_steps(result, cubic, tolerance, count) }

  var sieve = Sieve { cubic, count, tolerance, limit }
  if Bend.of(cubic, count) is some(bend) and bend.best_radius(tolerance) is some(radius) {
    sieve.sweep(bend, radius)
  } else {
    sieve.try_each(0, count)
  }

  sieve.found
}

// At d steps from where a tangent touches, the cubic is from low * d^2 to high * d^2 above it.
pub data Bend { low: i128, high: i128 } where -(1 << 120) <= low <= 0, 0 <= high <= 1 << 120

// Returns none if the cubic bends too sharply for any line to follow it.
pub fn Bend.of(cubic: Cubic, count: StepCount) -> Bend? {
  claim if result is some(bend) { is_bend_of(bend, cubic, count) }

  // For a tangent at c, the factor is just c2 + c3 (3c + d), and 3c + d is from 0 to 3 * count.
  far_end = try cubic.c2.checked_add(try cubic.c3.checked_mul(3 * count))
  (low, high) = (min(min(cubic.c2, far_end), 0), max(max(cubic.c2, far_end), 0))
  if -(1 << 120) <= low and high <= 1 << 120 { Bend { low, high } } else { none }
}

// Longer stretches are fewer, but need more of Euclid's steps, and more often have to be halved.
// These limits were found by timing, and have no effect on what's found.
fn Bend.best_radius(self, tolerance: Width) -> Radius? {
  for_bend = (F64(2).powi(118) / (F64(@high - @low) + 1.0)).cbrt().to_int_clamped(0, 1 << 28)
  radius = min(for_bend, (1 << 58) / max(tolerance, 1))
  if 2 * radius < few_steps { none } else { radius }
}

// Raising a tangent by `lift` puts it in the middle of the band that holds the cubic.
pub data Fit { lift: i128, window: Window }

pub fn Bend.fit(self, radius: Radius, tolerance: Width) -> Fit {
  claim is_fit_for(result, self, tolerance), result.window.radius == radius

  (lowest, highest) = (@low * radius * radius, @high * radius * radius)
  lift = (lowest + highest) >> 1

  // The line has 64 bits, so its slope is off by under one unit a step. The other two units are for
  // the low bits of its value, of the band and of the height.
  Fit {
    lift,
    window: Window { radius, width: tolerance + Int((highest - lift) >> 64) + radius + 2 },
  }
}

fn Cubic.line_at(self, center: Int, lift: i128) -> Line {
  claim is_tangent(result, self, center, lift)

  (value, slope) = (@at(center) +% lift, @slope_at(center))
  proof same_height(value, exact_value(self, center) + lift)
  Line { value: top_half(value), slope: top_half(slope) }
}

// Makes the lines for evenly spaced centers by additions alone. Each array has a polynomial's next
// value and then its differences, which are exact, so the lines are just those of `line_at`.
type Tangents { values: [i128; 4], slopes: [i128; 3] }

fn Tangents.new(cubic: Cubic, center: Int, spacing: Int, lift: i128) -> Tangents {
  claim are_differences(result, cubic, center, spacing, lift)

  (second, third, fourth) = (center + spacing, center + 2 * spacing, center + 3 * spacing)
  values = [cubic.at(center), cubic.at(second), cubic.at(third), cubic.at(fourth)]
  slopes = [cubic.slope_at(center), cubic.slope_at(second), cubic.slope_at(third)]
  proof samples_give_differences(values, slopes, cubic, center, spacing, lift)
  Tangents.of_samples(values, slopes, lift)
}

fn Tangents.of_samples(values: [i128; 4], slopes: [i128; 3], lift: i128) -> Tangents {
  (a, b, c) = (values[1] -% values[0], values[2] -% values[1], values[3] -% values[2])
  (p, q) = (slopes[1] -% slopes[0], slopes[2] -% slopes[1])
  Tangents {
    values: [values[0] +% lift, a, b -% a, (c -% b) -% (b -% a)],
    slopes: [slopes[0], p, q -% p],
  }
}

inline fn Tangents.advanced(self) -> Tangents {
  Tangents {
    values: [
      @values[0] +% @values[1],
      @values[1] +% @values[2],
      @values[2] +% @values[3],
      @values[3],
    ],
    slopes: [@slopes[0] +% @slopes[1], @slopes[1] +% @slopes[2], @slopes[2]],
  }
}

// Fills in the lines for the centers from `center` on.
fn Cubic.fill_lines(self, center: Int, spacing: Int, lift: i128, edit lines: [Line]) {
  claim every i in 0..lines.size { is_tangent(lines[i], self, center + i * spacing, lift) }

  var tangents = Tangents.new(self, center, spacing, lift)
  for at in 0..lines.size {
    proof differences_advance(tangents, self, center + at * spacing, spacing, lift)
    lines[at] = Line { value: top_half(tangents.values[0]), slope: top_half(tangents.slopes[0]) }
    tangents = tangents.advanced()
  }
}

type Sieve { cubic: Cubic, count: StepCount, tolerance: Width, limit: Size, found: List<Int> = [] }

spec fn Sieve.is_done_to(self, end: Int) -> Bool {
  lists_near_steps(@found, @cubic, @tolerance, end)
}

fn Sieve.sweep(edit self, bend: Bend, radius: Radius) {
  proved require @is_done_to(0), is_bend_of(bend, @cubic, @count)
  claim if succeeds { @is_done_to(@count) }

  fit = bend.fit(radius, @tolerance)
  length = 2 * radius + 1
  var lines = [Line { value: 0, slope: 0 }; lines_per_batch], strides = Strides {}, start = 0
  while start + length <= @count {
    batch_size = min((@count - start) / length, lines_per_batch)
    @cubic.fill_lines(start + radius, length, fit.lift, edit lines[..batch_size])
    @search_batch(start, lines[..batch_size], bend, fit, edit strides)
    start += batch_size * length
  }

  @search_stretch(start, @count, bend, strides)
}

// Searches one stretch for each line, from `start` on.
fn Sieve.search_batch(
  edit self,
  start: Int,
  lines: [Line],
  bend: Bend,
  fit: Fit,
  edit strides: Strides,
) {
  spec radius = fit.window.radius
  spec span = 2 * radius + 1
  proved require 0 <= start, start + lines.size * span <= @count, @is_done_to(start)
  proved require is_bend_of(bend, @cubic, @count), is_fit_for(fit, bend, @tolerance)
  proved require every i in 0..lines.size {
    is_tangent(lines[i], @cubic, start + radius + i * span, fit.lift)
  }

  claim if succeeds { @is_done_to(start + lines.size * span) }

  length = 2 * fit.window.radius + 1
  var at = 0
  while at < lines.size {
    // Each stretch before this one has been ruled out or searched.
    invariant @is_done_to(start + at * length)

    strides.adapt(lines[at].slope, fit.window)
    cleared = strides.count_clear(lines[at..], fit.window)
    if cleared == 0 {
      @search_stretch(start + at * length, start + (at + 1) * length, bend, strides)
      at += 1
    } else {
      proof clear_lines_skip_nothing(self, start, lines, bend, fit, at, at + cleared)
      at += cleared
    }
  }
}

fn Sieve.search_stretch(edit self, start: Int, end: Int, bend: Bend, nearby: Strides) {
  proved require 0 <= start <= end <= @count, @is_done_to(start), is_bend_of(bend, @cubic, @count)
  claim if succeeds { @is_done_to(end) }

  if end - start <= few_steps { return @try_each(start, end) }

  radius = (end - start) / 2
  fit = bend.fit(radius, @tolerance)
  center = start + radius
  line = @cubic.line_at(center, fit.lift)
  prove every step in start..end {
    if is_near(@cubic, @tolerance, step) { enters(line, fit.window, step - center) }
  } by {
    tangent_follows(@cubic, @count, @tolerance, bend, fit, line, center, step - center)
  }

  var strides = copy nearby
  strides.adapt(line.slope, fit.window)
  match strides.look(line, fit.window) {
    :clear => {}
    :only_at(offset) => if center + offset < end { @try_each(center + offset, center + offset + 1) }
    :unsure => {
      // Each half has a line that's closer to the cubic.
      @search_stretch(start, center, bend, strides)
      @search_stretch(center, end, bend, strides)
    }
  }
}

fn Sieve.try_each(edit self, start: Int, end: Int) {
  proved require 0 <= start <= end, @is_done_to(start)
  claim if succeeds { @is_done_to(end) }

  for step in start..end {
    if -@tolerance <= @cubic.height(step) <= @tolerance {
      if @found.size == @limit { fail TooMany {} }
      @found.push(step)
    }
  }
}
