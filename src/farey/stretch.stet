// Tests a whole stretch's levels in double precision, for a lane that's in doubt. Such a stretch is
// usually long, because its stride is short.
part of farey

// Searches the steps from `start` up to `end`, where the slope is near the fraction that has this
// stride. The curve has to have a `Shape`.
fn Found.search_stretch(
  edit self,
  index: Size,
  stride: Int,
  stride_before: Int,
  start: Int,
  end: Int,
) {
  proved require 0 <= start, index < @curves.size, end <= @curves[index].count

  curve = @curves[index]

  // Over this many steps, the cubic term is below 1/32 of the gap between levels.
  twist = in_turns(curve.cubic.c3).abs()
  longest = (0.25 / (twist * F64(stride))).cbrt().to_int_clamped(1, curve.count)
  var at = start
  while at < end {
    next = min(at + longest, end)
    @search_levels(index, stride, stride_before, at, next)
    at = next
  }
}

fn Found.search_levels(
  edit self,
  index: Size,
  stride: Int,
  stride_before: Int,
  start: Int,
  end: Int,
) {
  proved require 0 <= start, index < @curves.size, end <= @curves[index].count

  curve = @curves[index]
  origin = (start + end) / 2
  local = upward(curve.cubic).from(origin)
  (value, rise) = (local.c0 *% stride, local.c1 *% stride)

  // Each stride's rise drops a whole number. This checks that this one's is its fraction's own.
  (before, q) = (F64(stride_before), F64(stride))
  determinant = whole_of(q * in_turns(local.c1 *% stride_before) - before * in_turns(rise))
  if (determinant - 1) % stride != 0 { return @search_plainly(index, start, end) }

  // At t steps from the origin, stride * height is line + bend (t - touch)^2, within `error`.
  bend = q * in_turns(local.c2)
  touch = -0.5 * in_turns(rise) / bend
  line = in_turns(value) - bend * touch * touch
  (low, high) = (F64(start - origin) - touch, F64(end - origin) - touch)
  (radius, far) = (F64(end - origin), touch.abs() + F64(end - origin))
  error = 1.01 * q * (F64(curve.tolerance) + 1.0) * height_unit
    + 1.01 * q * in_turns(local.c3).abs() * radius * radius * radius
    + (1.0 + bend * far * far) * 65_536.0 * height_unit

  // These are the levels that the curve can reach.
  nearest = if low > 0.0 { low } else if high < 0.0 { -high } else { 0.0 }
  farthest = high.max_ignoring_nan(-low)
  first = whole_of((line + bend * nearest * nearest - error).ceil())
  last = whole_of((line + bend * farthest * farthest + error).floor())

  // A level belongs to the steps that are `on_level` after the origin, give or take whole strides.
  dropped = whole_of(q * in_turns(local.c0) - in_turns(value))
  var on_level = (-stride_before * (first + dropped)).floor_mod(stride)
  (step_to_next, inverse_bend, inverse_stride) = (stride_before % stride, 1.0 / bend, 1.0 / q)
  slack = 0.001 + far * 65_536.0 * height_unit
  for number in first..=last {
    height = F64(number) - line
    inner = ((height - error).max_ignoring_nan(0.0) * inverse_bend).sqrt() - slack
    outer = ((height + error).max_ignoring_nan(0.0) * inverse_bend).sqrt() + slack
    level = Steps { first: origin + on_level, stride, inverse_stride }
    center = touch - F64(on_level)
    @try_between(index, level, center - outer, center - inner)
    @try_between(index, level, center + inner, center + outer)
    on_level -= step_to_next
    on_level += stride & (on_level >> 63)
  }
}

// The steps first + n stride, for every whole n.
data Steps { first: Int, stride: Int, inverse_stride: F64 }

// Tries those that are from `low` to `high` after the first. The caller allows for rounding.
inline fn Found.try_between(edit self, index: Size, steps: Steps, low: F64, high: F64) {
  (first, last) = ((low * steps.inverse_stride).ceil(), high * steps.inverse_stride)
  if first > last { return }
  curve = @curves[index]
  for n in whole_of(first)..=whole_of(last.floor()) {
    step = steps.first + n * steps.stride
    if 0 <= step < curve.count and curve.is_near(step) { @add(index, step) }
  }
}

inline fn whole_of(x: F64) -> Int {
  x.round_half_even().to_int() else panic("it's within a curve")
}
