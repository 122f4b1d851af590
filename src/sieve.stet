// Finds the steps at which a fixed-point cubic is near a whole number, without trying each one.
//
// The steps are cut into stretches. Over each, the cubic is replaced by its tangent line, and the
// window is widened by a bound on their difference, so a line that stays out of the window shows
// that the cubic does.
import ./bends { Bend, Fit, is_bend_of, is_fit_for, is_tangent, tangent_follows }
import ./cubics {
  Cubic, exact_slope, exact_value, height_of, is_congruent, same_curve, same_height, top_half,
}
import ./curves { Curve, TooMany, rise_within }
import ./euclid { Strides }
import ./heights { Line, Radius, Width, enters, stays_out }

part proofs/sieve

// A stretch of this many steps is quicker to try step by step.
const few_steps = 8

const lines_per_batch = 512

// The list has each near step below `end`, in rising order, and nothing else.
pub spec fn lists_near_steps(steps: [Int], curve: Curve, end: Int) -> Bool {
  (every step in 0..end {
    if curve.has_near(step) { steps.has(step) }
  })
    and (every step in steps { 0 <= step < end and curve.has_near(step) })
    and (every i in 1..steps.size { steps[i - 1] < steps[i] })
}

// Returns, in order, each of the curve's steps whose height is within its tolerance.
pub fn near_steps(curve: Curve, limit: Size) -> List<Int> {
  claim if succeeds { lists_near_steps(result, curve, curve.count) }

  var sieve = Sieve { curve, limit }
  if Bend.of(curve) is some(bend) and best_radius(bend, curve.tolerance) is some(radius) {
    sieve.sweep(bend, radius)
  } else {
    sieve.try_each(0, curve.count)
  }

  sieve.found
}

// Searches just the steps from `start` up to `end`, which another filter has left to this one.
pub fn near_steps_between(curve: Curve, start: Int, end: Int, limit: Size) -> List<Int> {
  claim if succeeds {
    rise_within(result, start, end) and curve.is_covered_by(result, start, end)
  }

  claim if succeeds {
    every step in result { curve.has_near(step) }
  }

  local = Curve { ..curve, cubic: curve.cubic.from(start), count: end - start }
  prove every t in 0..end - start { local.has_near(t) == curve.has_near(start + t) } by {
    same_curve(local.cubic, curve.cubic, start, t)
  }

  near_steps(local, limit).map(step => start + step)
}

// Longer stretches are fewer, but need more of Euclid's steps, and more often have to be halved.
// These limits were found by timing, and have no effect on what's found.
fn best_radius(bend: Bend, tolerance: Width) -> Radius? {
  for_bend =
    (F64(2).powi(118) / (F64(bend.high - bend.low) + 1.0)).cbrt().to_int_clamped(0, 1 << 28)
  radius = min(for_bend, (1 << 58) / max(tolerance, 1))
  if 2 * radius < few_steps { none } else { radius }
}

fn line_at(cubic: Cubic, center: Int, lift: i128) -> Line {
  claim is_tangent(result, cubic, center, lift)

  (value, slope) = (cubic.at(center) +% lift, cubic.slope_at(center))
  proof same_height(value, exact_value(cubic, center) + lift)
  Line { value: top_half(value), slope: top_half(slope) }
}

// Makes the lines for evenly spaced centers by additions alone. Each array has a polynomial's next
// value and then its differences, which are exact, so the lines are just those of `line_at`.
type Tangents { values: [i128; 4], slopes: [i128; 3] }

fn Tangents.new(cubic: Cubic, center: Int, spacing: Int, lift: i128) -> Tangents {
  claim are_differences(result, cubic, center, spacing, lift)

  (second, third, fourth) = (center + spacing, center + 2 * spacing, center + 3 * spacing)
  values = [cubic.at(center), cubic.at(second), cubic.at(third), cubic.at(fourth)]
  slopes = [cubic.slope_at(center), cubic.slope_at(second), cubic.slope_at(third)]
  proof samples_give_differences(values, slopes, cubic, center, spacing, lift)
  Tangents.of_samples(values, slopes, lift)
}

fn Tangents.of_samples(values: [i128; 4], slopes: [i128; 3], lift: i128) -> Tangents {
  (a, b, c) = (values[1] -% values[0], values[2] -% values[1], values[3] -% values[2])
  (p, q) = (slopes[1] -% slopes[0], slopes[2] -% slopes[1])
  Tangents {
    values: [values[0] +% lift, a, b -% a, (c -% b) -% (b -% a)],
    slopes: [slopes[0], p, q -% p],
  }
}

inline fn Tangents.advanced(self) -> Tangents {
  Tangents {
    values: [
      @values[0] +% @values[1],
      @values[1] +% @values[2],
      @values[2] +% @values[3],
      @values[3],
    ],
    slopes: [@slopes[0] +% @slopes[1], @slopes[1] +% @slopes[2], @slopes[2]],
  }
}

// Fills in the lines for the centers from `center` on.
fn fill_lines(cubic: Cubic, center: Int, spacing: Int, lift: i128, edit lines: [Line]) {
  claim every i in 0..lines.size { is_tangent(lines[i], cubic, center + i * spacing, lift) }

  var tangents = Tangents.new(cubic, center, spacing, lift)
  for at in 0..lines.size {
    proof differences_advance(tangents, cubic, center + at * spacing, spacing, lift)
    lines[at] = Line { value: top_half(tangents.values[0]), slope: top_half(tangents.slopes[0]) }
    tangents = tangents.advanced()
  }
}

type Sieve { curve: Curve, limit: Size, found: List<Int> = [] }

spec fn Sieve.is_done_to(self, end: Int) -> Bool { lists_near_steps(@found, @curve, end) }

fn Sieve.sweep(edit self, bend: Bend, radius: Radius) {
  proved require @is_done_to(0), is_bend_of(bend, @curve)
  claim if succeeds { @is_done_to(@curve.count) }

  fit = bend.fit(radius, @curve.tolerance)
  length = 2 * radius + 1
  var lines = [Line { value: 0, slope: 0 }; lines_per_batch], strides = Strides {}, start = 0
  while start + length <= @curve.count {
    batch_size = min((@curve.count - start) / length, lines_per_batch)
    fill_lines(@curve.cubic, start + radius, length, fit.lift, edit lines[..batch_size])
    @search_batch(start, lines[..batch_size], bend, fit, edit strides)
    start += batch_size * length
  }

  @search_stretch(start, @curve.count, bend, strides)
}

// Searches one stretch for each line, from `start` on.
fn Sieve.search_batch(
  edit self,
  start: Int,
  lines: [Line],
  bend: Bend,
  fit: Fit,
  edit strides: Strides,
) {
  spec radius = fit.window.radius
  spec span = 2 * radius + 1
  proved require 0 <= start, start + lines.size * span <= @curve.count, @is_done_to(start)
  proved require is_bend_of(bend, @curve), is_fit_for(fit, bend, @curve.tolerance)
  proved require every i in 0..lines.size {
    is_tangent(lines[i], @curve.cubic, start + radius + i * span, fit.lift)
  }

  claim if succeeds { @is_done_to(start + lines.size * span) }

  length = 2 * fit.window.radius + 1
  var at = 0
  while at < lines.size {
    // Each stretch before this one has been ruled out or searched.
    invariant @is_done_to(start + at * length)

    strides.adapt(lines[at].slope, fit.window)
    cleared = strides.count_clear(lines[at..], fit.window)
    if cleared == 0 {
      @search_stretch(start + at * length, start + (at + 1) * length, bend, strides)
      at += 1
    } else {
      proof clear_lines_skip_nothing(self, start, lines, bend, fit, at, at + cleared)
      at += cleared
    }
  }
}

fn Sieve.search_stretch(edit self, start: Int, end: Int, bend: Bend, nearby: Strides) {
  proved require 0 <= start <= end <= @curve.count, @is_done_to(start), is_bend_of(bend, @curve)
  claim if succeeds { @is_done_to(end) }

  if end - start <= few_steps { return @try_each(start, end) }

  radius = (end - start) / 2
  fit = bend.fit(radius, @curve.tolerance)
  center = start + radius
  line = line_at(@curve.cubic, center, fit.lift)
  prove every step in start..end {
    if @curve.has_near(step) { enters(line, fit.window, step - center) }
  } by {
    tangent_follows(@curve, bend, fit, line, center, step - center)
  }

  var strides = copy nearby
  strides.adapt(line.slope, fit.window)
  match strides.look(line, fit.window) {
    :clear => {}
    :only_at(offset) => if center + offset < end { @try_each(center + offset, center + offset + 1) }
    :unsure => {
      // Each half has a line that's closer to the cubic.
      @search_stretch(start, center, bend, strides)
      @search_stretch(center, end, bend, strides)
    }
  }
}

fn Sieve.try_each(edit self, start: Int, end: Int) {
  proved require 0 <= start <= end, @is_done_to(start)
  claim if succeeds { @is_done_to(end) }

  // The other filters are tested against this one, so it doesn't share their `Curve.is_near`.
  for step in start..end {
    if -@curve.tolerance <= @curve.cubic.height(step) <= @curve.tolerance {
      if @found.size == @limit { fail TooMany {} }
      @found.push(step)
    }
  }
}
