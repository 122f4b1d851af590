// Why a tangent's window holds every near step of its stretch.
part of sieve

// The two numbers differ by a whole number, in fractions of 2^128.
spec fn is_congruent(a: Int, b: Int) -> Bool { (a - b) % (1 << 128) == 0 }

pub proof fn congruent_multiple(a: Int, b: Int, factor: Int) {
  claim if is_congruent(a, b) { is_congruent(factor * a, factor * b) }
}

pub proof fn same_height(a: Int, b: Int) {
  claim if is_congruent(a, b) { height_of(a) == height_of(b) }
}

pub spec fn exact_slope(cubic: Cubic, t: Int) -> Int {
  cubic.c1 + 2 * cubic.c2 * t + 3 * cubic.c3 * t * t
}

pub spec fn is_counted_from(local: Cubic, cubic: Cubic, start: Int) -> Bool {
  is_congruent(local.c0, exact_value(cubic, start))
    and is_congruent(local.c1, exact_slope(cubic, start))
    and is_congruent(local.c2, cubic.c2 + 3 * cubic.c3 * start)
    and local.c3 == cubic.c3
}

pub proof fn same_curve(local: Cubic, cubic: Cubic, start: Int, t: Int) {
  require is_counted_from(local, cubic, start)
  claim height_of(exact_value(local, t)) == height_of(exact_value(cubic, start + t))

  spec bend = cubic.c2 + 3 * cubic.c3 * start
  congruent_multiple(local.c1, exact_slope(cubic, start), t)
  congruent_multiple(local.c2, bend, t * t)
  prove exact_value(cubic, start + t)
    == exact_value(cubic, start)
      + t * exact_slope(cubic, start)
      + t * t * bend
      + cubic.c3 * t * t * t
  same_height(exact_value(local, t), exact_value(cubic, start + t))
}

spec fn is_tangent(line: Line, cubic: Cubic, center: Int, lift: Int) -> Bool {
  line.value == height_of(exact_value(cubic, center) + lift)
    and line.slope == height_of(exact_slope(cubic, center))
}

pub spec fn is_bend_of(bend: Bend, cubic: Cubic, count: Int) -> Bool {
  bend.low <= cubic.c2 <= bend.high and bend.low <= cubic.c2 + 3 * count * cubic.c3 <= bend.high
}

pub spec fn is_fit_for(fit: Fit, bend: Bend, tolerance: Int) -> Bool {
  radius = fit.window.radius
  margin = (fit.window.width - tolerance - radius - 1) * (1 << 64)
  fit.lift - margin <= bend.low * radius * radius
    and bend.high * radius * radius <= fit.lift + margin
}

// At d steps from its center, the cubic is in the band above its tangent that the bend gives.
proof fn residual_is_bounded(
  cubic: Cubic,
  count: Int,
  bend: Bend,
  radius: Int,
  center: Int,
  d: Int,
) {
  require is_bend_of(bend, cubic, count), 0 <= center < count, 0 <= center + d < count
  require -radius <= d <= radius

  spec residual =
    exact_value(cubic, center + d) - exact_value(cubic, center) - exact_slope(cubic, center) * d
  claim bend.low * radius * radius <= residual <= bend.high * radius * radius

  // The residual is d^2 times a factor that's between the bend's two ends.
  spec factor = cubic.c2 + cubic.c3 * (3 * center + d)
  prove residual == factor * (d * d)
  prove bend.low <= factor <= bend.high
  prove 0 <= d * d <= radius * radius
}

// Keeping only the top halves of a value and a slope moves a line by at most a unit a step.
pub proof fn truncation_is_bounded(
  value: Int,
  slope: Int,
  d: Int,
  radius: Int,
  target: Int,
  margin: Int,
  tolerance: Int,
) {
  require -radius <= d <= radius, -tolerance <= height_of(target) <= tolerance
  require -margin * (1 << 64) <= target - value - slope * d <= margin * (1 << 64)
  require tolerance + margin + radius + 1 < 1 << 63
  claim wrapped(height_of(value) + height_of(slope) * d).abs() <= tolerance + margin + radius + 1

  spec top_slope = slope >> 64
  spec low_slope = slope - top_slope * (1 << 64)
  product_bound(low_slope, d, 1 << 64, radius)
}

pub proof fn tangent_follows(
  cubic: Cubic,
  count: Int,
  tolerance: Int,
  bend: Bend,
  fit: Fit,
  line: Line,
  center: Int,
  d: Int,
) {
  require is_bend_of(bend, cubic, count), is_fit_for(fit, bend, tolerance)
  require is_tangent(line, cubic, center, fit.lift)
  require 0 <= center < count, 0 <= center + d < count, -fit.window.radius <= d <= fit.window.radius
  claim if is_near(cubic, tolerance, center + d) { enters(line, fit.window, d) }

  if not is_near(cubic, tolerance, center + d) { return }
  spec radius = fit.window.radius
  residual_is_bounded(cubic, count, bend, radius, center, d)
  truncation_is_bounded(
    exact_value(cubic, center) + fit.lift,
    exact_slope(cubic, center),
    d,
    radius,
    exact_value(cubic, center + d),
    fit.window.width - tolerance - radius - 1,
    tolerance,
  )
}

proof fn clear_lines_skip_nothing(
  sieve: Sieve,
  start: Int,
  lines: [Line],
  bend: Bend,
  fit: Fit,
  from: Int,
  to: Int,
) {
  spec radius = fit.window.radius
  spec length = 2 * radius + 1

  require 0 <= start, 0 <= from <= to <= lines.size, start + lines.size * length <= sieve.count
  require is_bend_of(bend, sieve.cubic, sieve.count), is_fit_for(fit, bend, sieve.tolerance)
  require every i in 0..lines.size {
    is_tangent(lines[i], sieve.cubic, start + radius + i * length, fit.lift)
  }

  require every i in from..to { stays_out(lines[i], fit.window) }
  require sieve.is_done_to(start + from * length)

  claim sieve.is_done_to(start + to * length)

  decreases to - from

  if from == to { return }
  spec center = start + radius + from * length
  prove every step in center - radius..center + radius + 1 {
    not is_near(sieve.cubic, sieve.tolerance, step)
  } by {
    tangent_follows(
      sieve.cubic,
      sieve.count,
      sieve.tolerance,
      bend,
      fit,
      lines[from],
      center,
      step - center,
    )
  }

  clear_lines_skip_nothing(sieve, start, lines, bend, fit, from + 1, to)
}

spec fn value_difference(cubic: Cubic, t: Int, spacing: Int) -> Int {
  exact_value(cubic, t + spacing) - exact_value(cubic, t)
}

spec fn second_value_difference(cubic: Cubic, t: Int, spacing: Int) -> Int {
  value_difference(cubic, t + spacing, spacing) - value_difference(cubic, t, spacing)
}

spec fn third_value_difference(cubic: Cubic, t: Int, spacing: Int) -> Int {
  second_value_difference(cubic, t + spacing, spacing) - second_value_difference(cubic, t, spacing)
}

spec fn slope_difference(cubic: Cubic, t: Int, spacing: Int) -> Int {
  exact_slope(cubic, t + spacing) - exact_slope(cubic, t)
}

spec fn second_slope_difference(cubic: Cubic, t: Int, spacing: Int) -> Int {
  slope_difference(cubic, t + spacing, spacing) - slope_difference(cubic, t, spacing)
}

spec fn are_differences(tangents: Tangents, cubic: Cubic, t: Int, spacing: Int, lift: Int) -> Bool {
  opaque
  is_congruent(tangents.values[0], exact_value(cubic, t) + lift)
    and is_congruent(tangents.values[1], value_difference(cubic, t, spacing))
    and is_congruent(tangents.values[2], second_value_difference(cubic, t, spacing))
    and is_congruent(tangents.values[3], third_value_difference(cubic, t, spacing))
    and is_congruent(tangents.slopes[0], exact_slope(cubic, t))
    and is_congruent(tangents.slopes[1], slope_difference(cubic, t, spacing))
    and is_congruent(tangents.slopes[2], second_slope_difference(cubic, t, spacing))
}

proof fn congruent_sum(a: i128, b: i128, x: Int, y: Int) {
  require is_congruent(a, x), is_congruent(b, y)
  claim is_congruent(a +% b, x + y)
}

proof fn congruent_difference(a: i128, b: i128, x: Int, y: Int) {
  require is_congruent(a, x), is_congruent(b, y)
  claim is_congruent(a -% b, x - y)
}

proof fn samples_give_differences(
  values: [i128; 4],
  slopes: [i128; 3],
  cubic: Cubic,
  t: Int,
  spacing: Int,
  lift: i128,
) {
  spec x0 = exact_value(cubic, t)
  spec x1 = exact_value(cubic, t + spacing)
  spec x2 = exact_value(cubic, t + 2 * spacing)
  spec x3 = exact_value(cubic, t + 3 * spacing)
  spec y0 = exact_slope(cubic, t)
  spec y1 = exact_slope(cubic, t + spacing)
  spec y2 = exact_slope(cubic, t + 2 * spacing)

  require is_congruent(values[0], x0), is_congruent(values[1], x1)
  require is_congruent(values[2], x2), is_congruent(values[3], x3)
  require is_congruent(slopes[0], y0), is_congruent(slopes[1], y1), is_congruent(slopes[2], y2)

  claim are_differences(Tangents.of_samples(values, slopes, lift), cubic, t, spacing, lift)

  spec a = values[1] -% values[0]
  spec b = values[2] -% values[1]
  spec c = values[3] -% values[2]
  congruent_sum(values[0], lift, x0, lift)
  congruent_difference(values[1], values[0], x1, x0)
  congruent_difference(values[2], values[1], x2, x1)
  congruent_difference(values[3], values[2], x3, x2)
  congruent_difference(b, a, x2 - x1, x1 - x0)
  congruent_difference(c, b, x3 - x2, x2 - x1)
  congruent_difference(c -% b, b -% a, x3 - 2 * x2 + x1, x2 - 2 * x1 + x0)
  congruent_difference(slopes[1], slopes[0], y1, y0)
  congruent_difference(slopes[2], slopes[1], y2, y1)
  congruent_difference(slopes[2] -% slopes[1], slopes[1] -% slopes[0], y2 - y1, y1 - y0)
}

proof fn differences_advance(tangents: Tangents, cubic: Cubic, t: Int, spacing: Int, lift: Int) {
  require are_differences(tangents, cubic, t, spacing, lift)
  claim height_of(tangents.values[0]) == height_of(exact_value(cubic, t) + lift)
  claim height_of(tangents.slopes[0]) == height_of(exact_slope(cubic, t))
  claim are_differences(tangents.advanced(), cubic, t + spacing, spacing, lift)

  spec values = tangents.values
  spec slopes = tangents.slopes
  spec first = value_difference(cubic, t, spacing)
  spec second = second_value_difference(cubic, t, spacing)
  spec slope_first = slope_difference(cubic, t, spacing)
  same_height(values[0], exact_value(cubic, t) + lift)
  congruent_sum(values[0], values[1], exact_value(cubic, t) + lift, first)
  congruent_sum(values[1], values[2], first, second)
  congruent_sum(values[2], values[3], second, third_value_difference(cubic, t, spacing))
  congruent_sum(slopes[0], slopes[1], exact_slope(cubic, t), slope_first)
  congruent_sum(slopes[1], slopes[2], slope_first, second_slope_difference(cubic, t, spacing))
}
