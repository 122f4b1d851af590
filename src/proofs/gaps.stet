// Why hopping visits every step at which a line is in its window.
part of gaps

// The two heights differ by whole turns.
spec fn is_same_height(a: Int, b: Int) -> Bool { (a - b) % (1 << 64) == 0 }

proof fn same_multiple(a: Int, b: Int, factor: Int) {
  claim if is_same_height(a, b) { is_same_height(factor * a, factor * b) }
}

// The strides take a line of this slope up and down by these amounts, and every step can be made of
// them.
spec fn is_basis_for(slope: Int, up_stride: Int, down_stride: Int, up: Int, down: Int) -> Bool {
  opaque
  up_stride >= 1
    and down_stride >= 1
    and is_same_height(up, up_stride * slope)
    and is_same_height(-down, down_stride * slope)
    and up_stride * down + down_stride * up == 1 << 64
}

// Euclid's steps add one stride to the other, some number of times.
proof fn euclid_keeps_basis(
  slope: Int,
  up_stride: Int,
  down_stride: Int,
  up: Int,
  down: Int,
  n: Int,
) {
  require is_basis_for(slope, up_stride, down_stride, up, down)

  claim if up_stride + n * down_stride >= 1 {
    is_basis_for(slope, up_stride + n * down_stride, down_stride, up - n * down, down)
  }

  claim if down_stride + n * up_stride >= 1 {
    is_basis_for(slope, up_stride, down_stride + n * up_stride, up, down - n * up)
  }
}

spec fn Gaps.suit(self, slope: Int) -> Bool {
  is_basis_for(slope, @up_stride, @down_stride, @up, @down)
    and 0 < @up < @width
    and 0 < @down < @width
    and @width <= @up + @down
    and @width <= 2 * max_width
}

// At this step, the line has this height, which is in the window.
spec fn Gaps.is_visit(self, line: Line, step: Int, height: Int) -> Bool {
  0 <= height < @width and is_same_height(height, line.value + line.slope * step)
}

// The line's height at a step, from 0 up to a whole turn.
spec fn height_at(line: Line, step: Int) -> Int {
  (line.value + line.slope * step).floor_mod(1 << 64)
}

spec fn Gaps.stays_out(self, line: Line, start: Int, end: Int) -> Bool {
  every step in start..end { height_at(line, step) >= @width }
}

spec fn Gaps.next_stride(self, height: Int) -> Int {
  (if height < @down { @up_stride } else { 0 })
    + (if height + @up >= @width { @down_stride } else { 0 })
}

spec fn Gaps.next_rise(self, height: Int) -> Int {
  (if height < @down { @up } else { 0 }) - (if height + @up >= @width { @down } else { 0 })
}

proof fn hop_skips_nothing(gaps: Gaps, line: Line, step: Int, height: Int) {
  spec next = step + gaps.next_stride(height)

  require gaps.suit(line.slope), gaps.is_visit(line, step, height)

  claim step < next, height == height_at(line, step)
  claim gaps.is_visit(line, next, height + gaps.next_rise(height))

  claim every later in step + 1..next { height_at(line, later) >= gaps.width } by {
    next_visit_is_far(gaps, line, step, height, later, height_at(line, later))
  }
}

// The three-gap theorem: between two visits, the line makes at least one stride that goes up, or
// one that goes down, and it can't do without either if the other would leave the window.
proof fn next_visit_is_far(
  gaps: Gaps,
  line: Line,
  step: Int,
  height: Int,
  later: Int,
  later_height: Int,
) {
  require gaps.suit(line.slope), step < later
  require gaps.is_visit(line, step, height), gaps.is_visit(line, later, later_height)

  claim later - step >= gaps.next_stride(height)

  spec run = later - step
  spec rise = later_height - height
  spec ups = (run * gaps.down + rise * gaps.down_stride) >> 64
  spec downs = (run * gaps.up - rise * gaps.up_stride) >> 64
  made_of_strides(gaps, line.slope, run, rise, ups, downs)
  prove if ups < 0 { ups * gaps.up <= -gaps.up }
}

proof fn made_of_strides(gaps: Gaps, slope: Int, run: Int, rise: Int, ups: Int, downs: Int) {
  require is_basis_for(slope, gaps.up_stride, gaps.down_stride, gaps.up, gaps.down)
  require is_same_height(rise, run * slope)
  require ups == (run * gaps.down + rise * gaps.down_stride) >> 64
  require downs == (run * gaps.up - rise * gaps.up_stride) >> 64

  claim run == ups * gaps.up_stride + downs * gaps.down_stride
  claim rise == ups * gaps.up - downs * gaps.down

  same_multiple(-gaps.down, gaps.down_stride * slope, run)
  prove ups * (1 << 64) == run * gaps.down + rise * gaps.down_stride
  prove downs * (1 << 64) == run * gaps.up - rise * gaps.up_stride
  spec determinant = gaps.up_stride * gaps.down + gaps.down_stride * gaps.up
  prove (ups * gaps.up - downs * gaps.down) * (1 << 64) == rise * determinant
}

// Where `last_visit` lands, before it makes sure that the line is in the window.
proof fn going_back_ends_on_line(gaps: Gaps, line: Line, up_part: Int, down_part: Int, step: Int) {
  require gaps.suit(line.slope), 0 <= up_part < 1 << 64, 0 <= down_part < 1 << 64
  require is_same_height(up_part, gaps.down_stride * (gaps.up - line.value))
  require is_same_height(down_part, gaps.up_stride * (line.value - gaps.up))
  require step == -((up_part * gaps.up_stride + down_part * gaps.down_stride) >> 64)

  claim step <= 0, 0 < wrapped(line.value + line.slope * step) < gaps.up + gaps.down

  spec ups = (gaps.down_stride * (gaps.up - line.value) - up_part) >> 64
  spec downs = (gaps.up_stride * (line.value - gaps.up) - down_part) >> 64
  prove up_part == gaps.down_stride * (gaps.up - line.value) - ups * (1 << 64)
  prove down_part == gaps.up_stride * (line.value - gaps.up) - downs * (1 << 64)
  prove step == ups * gaps.up_stride + downs * gaps.down_stride

  spec height = line.value + ups * gaps.up - downs * gaps.down
  spec determinant = gaps.up_stride * gaps.down + gaps.down_stride * gaps.up
  prove up_part * gaps.up - down_part * gaps.down
    == (gaps.up - line.value) * determinant - (height - line.value) * (1 << 64)
  prove up_part * gaps.up - down_part * gaps.down == (gaps.up - height) * (1 << 64)
  prove 0 <= up_part * gaps.up < gaps.up * (1 << 64)
  prove 0 <= down_part * gaps.down < gaps.down * (1 << 64)
  same_multiple(gaps.up, gaps.up_stride * line.slope, ups)
  same_multiple(-gaps.down, gaps.down_stride * line.slope, downs)
}

spec fn Parabola.is_near(self, step: Int, height: Int) -> Bool {
  wrapped(((@bend * (step * step)) >> 64) + height - @lift).abs() <= @allowed
}

// The line is in its window at this step, and the parabola is near a boundary there.
spec fn Gaps.keeps(self, line: Line, parabola: Parabola, step: Int) -> Bool {
  opaque
  height_at(line, step) < @width and parabola.is_near(step, height_at(line, step))
}

// The list has all that it had before, and each step from `first` up to `stop` that's kept.
spec fn are_kept(
  steps: [Int],
  before: [Int],
  gaps: Gaps,
  line: Line,
  parabola: Parabola,
  center: Int,
  first: Int,
  stop: Int,
) -> Bool {
  rise_within(steps, 0, center + stop)
    and (every step in before { steps.has(step) })
    and every step in center + first..center + stop {
      if gaps.keeps(line, parabola, step - center) { steps.has(step) }
    }
}

spec fn Survivors.has_kept(
  self,
  before: [Int],
  gaps: Gaps,
  line: Line,
  parabola: Parabola,
  center: Int,
  first: Int,
  stop: Int,
) -> Bool {
  @size <= @buffer.size
    and are_kept(@buffer[..@size], before, gaps, line, parabola, center, first, stop)
}

proof fn near_step_is_kept(
  curve: Curve,
  bend: Bend,
  fit: Fit,
  allowed: Width,
  local: Cubic,
  center: Int,
  d: Int,
) {
  spec radius = fit.window.radius
  spec height = height_at(raised_tangent(local, fit), d)

  require bends.is_bend_of(bend, curve), bends.is_fit_for(fit, bend, curve.tolerance)
  require cubics.is_counted_from(local, curve.cubic, center), fit.window.width < max_width
  require (allowed - curve.tolerance - radius - 3) * (1 << 64)
    >= curve.cubic.c3.abs() * radius * radius * radius
  require 0 <= center < curve.count, 0 <= center + d < curve.count, -radius <= d <= radius
  require curve.has_near(center + d)

  claim height <= 2 * fit.window.width, Parabola.of(local, fit, allowed).is_near(d, height)

  spec value = exact_value(curve.cubic, center) + fit.lift
  spec slope = exact_slope(curve.cubic, center)
  spec tangent = Line { value: height_of(value), slope: height_of(slope) }
  cubics.same_height(local.c0 +% fit.lift, value)
  bends.tangent_follows(curve, bend, fit, tangent, center, d)
  prove raised_tangent(local, fit).slope == tangent.slope
  prove height == wrapped(tangent.value + tangent.slope * d) + fit.window.width

  spec exact_bend = curve.cubic.c2 + 3 * curve.cubic.c3 * center
  prove bend.low <= exact_bend <= bend.high

  // The bend is small, so it hasn't wrapped around.
  prove exact_bend == local.c2

  spec target = exact_value(curve.cubic, center + d)

  // The cubic is its tangent, its parabola and its term in t^3.
  prove target == value - fit.lift + slope * d + exact_bend * (d * d) + curve.cubic.c3 * d * d * d
  product_bound(curve.cubic.c3, d, curve.cubic.c3.abs(), radius)
  product_bound(curve.cubic.c3 * d, d, curve.cubic.c3.abs() * radius, radius)
  product_bound(curve.cubic.c3 * d * d, d, curve.cubic.c3.abs() * radius * radius, radius)
  spec raise = ((local.c2 * (d * d)) >> 64) - (fit.lift >> 64)
  if allowed < 1 << 63 {
    bends.truncation_is_bounded(
      value + raise * (1 << 64),
      slope,
      d,
      radius,
      target,
      allowed - curve.tolerance - radius - 1,
      curve.tolerance,
    )
    prove is_same_height(height_of(value + raise * (1 << 64)), tangent.value + raise)

    // That's the height that the parabola works out.
    spec parabola = Parabola.of(local, fit, allowed)
    spec raised = height_of(value + raise * (1 << 64)) + tangent.slope * d
    spec estimate = ((local.c2 * (d * d)) >> 64) + height - parabola.lift
    prove is_same_height(estimate, raised)
  }
}
