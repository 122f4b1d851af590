// Why a tangent's window holds every near step of its stretch.
part of bends

pub spec fn is_tangent(line: Line, cubic: Cubic, center: Int, lift: Int) -> Bool {
  line.value == height_of(exact_value(cubic, center) + lift)
    and line.slope == height_of(exact_slope(cubic, center))
}

pub spec fn is_bend_of(bend: Bend, curve: Curve) -> Bool {
  Curve { cubic, count, .. } = curve
  bend.low <= cubic.c2 <= bend.high and bend.low <= cubic.c2 + 3 * count * cubic.c3 <= bend.high
}

pub spec fn is_fit_for(fit: Fit, bend: Bend, tolerance: Int) -> Bool {
  radius = fit.window.radius
  margin = (fit.window.width - tolerance - radius - 1) * (1 << 64)
  fit.lift - margin <= bend.low * radius * radius
    and bend.high * radius * radius <= fit.lift + margin
}

// At d steps from its center, the cubic is in the band above its tangent that the bend gives.
proof fn residual_is_bounded(curve: Curve, bend: Bend, radius: Int, center: Int, d: Int) {
  spec cubic = curve.cubic

  require is_bend_of(bend, curve), 0 <= center < curve.count, 0 <= center + d < curve.count
  require -radius <= d <= radius

  spec residual =
    exact_value(cubic, center + d) - exact_value(cubic, center) - exact_slope(cubic, center) * d
  claim bend.low * radius * radius <= residual <= bend.high * radius * radius

  spec factor = cubic.c2 + cubic.c3 * (3 * center + d)

  // The residual is d^2 times a factor that's between the bend's two ends.
  prove residual == factor * (d * d)
  prove bend.low <= factor <= bend.high
  prove 0 <= d * d <= radius * radius
}

// Keeping only the top halves of a value and a slope moves a line by at most a unit a step.
pub proof fn truncation_is_bounded(
  value: Int,
  slope: Int,
  d: Int,
  radius: Int,
  target: Int,
  margin: Int,
  tolerance: Int,
) {
  require -radius <= d <= radius, -tolerance <= height_of(target) <= tolerance
  require -margin * (1 << 64) <= target - value - slope * d <= margin * (1 << 64)
  require tolerance + margin + radius + 1 < 1 << 63
  claim wrapped(height_of(value) + height_of(slope) * d).abs() <= tolerance + margin + radius + 1

  spec top_slope = slope >> 64
  spec low_slope = slope - top_slope * (1 << 64)
  product_bound(low_slope, d, 1 << 64, radius)
}

pub proof fn tangent_follows(curve: Curve, bend: Bend, fit: Fit, line: Line, center: Int, d: Int) {
  spec cubic = curve.cubic
  spec tolerance = curve.tolerance

  require is_bend_of(bend, curve), is_fit_for(fit, bend, tolerance)
  require is_tangent(line, cubic, center, fit.lift)
  require 0 <= center < curve.count,
    0 <= center + d < curve.count,
    -fit.window.radius <= d <= fit.window.radius

  claim if curve.has_near(center + d) { enters(line, fit.window, d) }

  if not curve.has_near(center + d) { return }
  spec radius = fit.window.radius
  residual_is_bounded(curve, bend, radius, center, d)
  truncation_is_bounded(
    exact_value(cubic, center) + fit.lift,
    exact_slope(cubic, center),
    d,
    radius,
    exact_value(cubic, center + d),
    fit.window.width - tolerance - radius - 1,
    tolerance,
  )
}
