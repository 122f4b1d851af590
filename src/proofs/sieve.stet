// Why the sieve's lines are the cubic's tangents, and a stretch whose line is clear can be skipped.
part of sieve

proof fn clear_lines_skip_nothing(
  sieve: Sieve,
  start: Int,
  lines: [Line],
  bend: Bend,
  fit: Fit,
  from: Int,
  to: Int,
) {
  spec radius = fit.window.radius
  spec length = 2 * radius + 1

  require 0 <= start,
    0 <= from <= to <= lines.size,
    start + lines.size * length <= sieve.curve.count
  require is_bend_of(bend, sieve.curve), is_fit_for(fit, bend, sieve.curve.tolerance)
  require every i in 0..lines.size {
    is_tangent(lines[i], sieve.curve.cubic, start + radius + i * length, fit.lift)
  }

  require every i in from..to { stays_out(lines[i], fit.window) }
  require sieve.is_done_to(start + from * length)

  claim sieve.is_done_to(start + to * length)

  decreases to - from

  if from == to { return }
  spec center = start + radius + from * length
  prove every step in center - radius..center + radius + 1 { not sieve.curve.has_near(step) } by {
    tangent_follows(sieve.curve, bend, fit, lines[from], center, step - center)
  }

  clear_lines_skip_nothing(sieve, start, lines, bend, fit, from + 1, to)
}

spec fn value_difference(cubic: Cubic, t: Int, spacing: Int) -> Int {
  exact_value(cubic, t + spacing) - exact_value(cubic, t)
}

spec fn second_value_difference(cubic: Cubic, t: Int, spacing: Int) -> Int {
  value_difference(cubic, t + spacing, spacing) - value_difference(cubic, t, spacing)
}

spec fn third_value_difference(cubic: Cubic, t: Int, spacing: Int) -> Int {
  second_value_difference(cubic, t + spacing, spacing) - second_value_difference(cubic, t, spacing)
}

spec fn slope_difference(cubic: Cubic, t: Int, spacing: Int) -> Int {
  exact_slope(cubic, t + spacing) - exact_slope(cubic, t)
}

spec fn second_slope_difference(cubic: Cubic, t: Int, spacing: Int) -> Int {
  slope_difference(cubic, t + spacing, spacing) - slope_difference(cubic, t, spacing)
}

spec fn are_differences(tangents: Tangents, cubic: Cubic, t: Int, spacing: Int, lift: Int) -> Bool {
  opaque
  is_congruent(tangents.values[0], exact_value(cubic, t) + lift)
    and is_congruent(tangents.values[1], value_difference(cubic, t, spacing))
    and is_congruent(tangents.values[2], second_value_difference(cubic, t, spacing))
    and is_congruent(tangents.values[3], third_value_difference(cubic, t, spacing))
    and is_congruent(tangents.slopes[0], exact_slope(cubic, t))
    and is_congruent(tangents.slopes[1], slope_difference(cubic, t, spacing))
    and is_congruent(tangents.slopes[2], second_slope_difference(cubic, t, spacing))
}

proof fn congruent_sum(a: i128, b: i128, x: Int, y: Int) {
  require is_congruent(a, x), is_congruent(b, y)
  claim is_congruent(a +% b, x + y)
}

proof fn congruent_difference(a: i128, b: i128, x: Int, y: Int) {
  require is_congruent(a, x), is_congruent(b, y)
  claim is_congruent(a -% b, x - y)
}

proof fn samples_give_differences(
  values: [i128; 4],
  slopes: [i128; 3],
  cubic: Cubic,
  t: Int,
  spacing: Int,
  lift: i128,
) {
  spec x0 = exact_value(cubic, t)
  spec x1 = exact_value(cubic, t + spacing)
  spec x2 = exact_value(cubic, t + 2 * spacing)
  spec x3 = exact_value(cubic, t + 3 * spacing)
  spec y0 = exact_slope(cubic, t)
  spec y1 = exact_slope(cubic, t + spacing)
  spec y2 = exact_slope(cubic, t + 2 * spacing)

  require is_congruent(values[0], x0), is_congruent(values[1], x1)
  require is_congruent(values[2], x2), is_congruent(values[3], x3)
  require is_congruent(slopes[0], y0), is_congruent(slopes[1], y1), is_congruent(slopes[2], y2)

  claim are_differences(Tangents.of_samples(values, slopes, lift), cubic, t, spacing, lift)

  spec a = values[1] -% values[0]
  spec b = values[2] -% values[1]
  spec c = values[3] -% values[2]
  congruent_sum(values[0], lift, x0, lift)
  congruent_difference(values[1], values[0], x1, x0)
  congruent_difference(values[2], values[1], x2, x1)
  congruent_difference(values[3], values[2], x3, x2)
  congruent_difference(b, a, x2 - x1, x1 - x0)
  congruent_difference(c, b, x3 - x2, x2 - x1)
  congruent_difference(c -% b, b -% a, x3 - 2 * x2 + x1, x2 - 2 * x1 + x0)
  congruent_difference(slopes[1], slopes[0], y1, y0)
  congruent_difference(slopes[2], slopes[1], y2, y1)
  congruent_difference(slopes[2] -% slopes[1], slopes[1] -% slopes[0], y2 - y1, y1 - y0)
}

proof fn differences_advance(tangents: Tangents, cubic: Cubic, t: Int, spacing: Int, lift: Int) {
  require are_differences(tangents, cubic, t, spacing, lift)
  claim height_of(tangents.values[0]) == height_of(exact_value(cubic, t) + lift)
  claim height_of(tangents.slopes[0]) == height_of(exact_slope(cubic, t))
  claim are_differences(tangents.advanced(), cubic, t + spacing, spacing, lift)

  spec values = tangents.values
  spec slopes = tangents.slopes
  spec first = value_difference(cubic, t, spacing)
  spec second = second_value_difference(cubic, t, spacing)
  spec slope_first = slope_difference(cubic, t, spacing)
  same_height(values[0], exact_value(cubic, t) + lift)
  congruent_sum(values[0], values[1], exact_value(cubic, t) + lift, first)
  congruent_sum(values[1], values[2], first, second)
  congruent_sum(values[2], values[3], second, third_value_difference(cubic, t, spacing))
  congruent_sum(slopes[0], slopes[1], exact_slope(cubic, t), slope_first)
  congruent_sum(slopes[1], slopes[2], slope_first, second_slope_difference(cubic, t, spacing))
}
