// Why a lane's error bound covers all that it loses to single precision.
//
// Each lemma follows one of the lane's numbers, beside the same formula in double precision.
part of farey

spec data Both { single: F32, double: F64 }

spec fn Both.bounded(self, size: F64, error: F64) -> Pair {
  Pair { single: @single, double: @double, size, error }
}

// Bounds on a lane's numbers.
spec data Sizes {
  stride: F32,
  order: F64,
  offset: F64,  // the frame's touch
  far: F64,     // the stretch's touch
  high: F64,    // the level's height above the line
  gap: F64,     // the gap between levels
}

spec fn Sizes.are_usual(self) -> Bool {
  1.0 <= F64(@stride) <= @order <= 1e6
    and 0.0 <= @offset <= 3e6
    and 1e-8 <= @far <= 2e3
    and 0.0 <= @high <= 1e7
    and 1e-7 <= @gap <= 2.0
    and 1.001 <= F64(@stride) * @gap <= 1.003
}

// This bounds how far the level is from the curve's height at the origin.
spec fn Sizes.level(self) -> F64 { 1.01 * (@high + @far * @far) + 1e-4 * @gap }

// These give each number's size and error.
spec fn Sizes.long(self, x: Both) -> Pair {
  x.bounded(F64(@stride) * @far, F64(@stride) * (3.02 * u * (@offset + @far)))
}

spec fn Sizes.touch(self, x: Both) -> Pair {
  x.bounded(1.002 * @far, u * (3.03 * @offset + 5.04 * @far))
}

spec fn Sizes.at_origin(self, x: Both) -> Pair {
  x.bounded(
    1.02 * (@order * @level() + 1.1),
    u * (4.09 * @order * @level() + 3.05 * @order * @gap + 4.13),
  )
}

spec fn as_value(x: Both) -> Pair { x.bounded(1.1, 3.0 * u) }
spec fn as_rate(x: Both) -> Pair { x.bounded(1.001 * x.double, 3.01 * u * x.double) }

spec fn Sizes.height_loss(self) -> F64 {
  u * (@far * (6.12 * @offset + 9.2 * @far) + 4.2 * @gap + 3.05 * @high)
}

spec fn Sizes.phase_loss(self, rate: F64) -> F64 {
  u * (
    rate * (3.06 * @offset + 9.13 * @far) + 5.13 * @order * @level() + 3.07 * @order * @gap + 5.3
  )
}

// The change in height that would move a crossing as far as the phase can be off.
spec fn Sizes.phase_as_height(self, radius: F64) -> F64 {
  u * (radius * (4.63 * @offset + 13.8 * @far) + 3.94 * (@high + @far * @far) + 6.4 * @gap)
}

spec fn Sizes.total_loss(self, reach: F64, error: F64) -> F64 {
  u * (6.3 * @offset * reach + 13.4 * reach * reach + 10.7 * @gap + 67.0 * error)
}

// This is stride * touch, whose two terms can nearly cancel.
proof fn long_touch_agrees(sizes: Sizes, touch: F64, index: F32, per_index: F64, radius: F64) {
  spec q = F64(sizes.stride)
  spec long = Both {
    single: sizes.stride.mul_add(F32(touch), index * F32(per_index)),
    double: q.mul_add(touch, F64(index) * per_index),
  }

  spec found = F64(long.single * (1.0 / sizes.stride)).abs()

  require sizes.are_usual(), 0.0 <= index <= 1e8, 0.0 <= per_index <= 1e12, 1e-4 <= radius <= 1e3
  require is_within(touch, sizes.offset), sizes.offset <= 2000.0 * radius
  require found <= 1e3, sizes.far >= 1.002 * found + 0.001 * radius

  claim sizes.long(long).agrees()

  spec size = 1.0001 * q * found + 1e-25
  spec error = 3.01 * u * (q * sizes.offset + size) + 1e-20
  prove is_within(F64(long.single), size) by { cases long.single >= 0.0 }
  prove is_within(F64(long.single) - long.double, error) by {
    cases touch >= 0.0, long.single >= 0.0
  }

  prove q * sizes.offset <= 2000.001 * q * radius
  prove 1.0001 * (size + error) + tiny <= q * (1.001 * found + 0.0005 * radius)
  single.reference_is_near(long.single, long.double, size, error)
  single.loosen(
    long.bounded(1.0001 * (size + error) + tiny, error),
    sizes.long(long).size,
    sizes.long(long).error,
  )
}

spec fn Both.over(self, stride: F32) -> Both {
  Both { single: @single * (1.0 / stride), double: @double / F64(stride) }
}

proof fn touch_agrees(sizes: Sizes, long: Both) {
  spec touch = sizes.touch(long.over(sizes.stride))

  require sizes.are_usual(), sizes.long(long).agrees()

  claim touch.agrees()

  spec error = 3.02 * u * (sizes.offset + sizes.far)
  single.divide(long.single, long.double, sizes.stride, sizes.far, error)
  spec tight = Pair {
    ..touch,
    size: 1.001 * sizes.far + tiny,
    error: 1.001 * error + 2.01 * u * sizes.far + tiny,
  }

  single.loosen(tight, touch.size, touch.error)
}

// The level's height above the line, times the stride.
spec fn above_line(long: Both, touch: Both, value: Both, number: F32) -> Both {
  Both {
    single: number - (-long.single).mul_add(touch.single, value.single),
    double: F64(number) - (-long.double * touch.double + value.double),
  }
}

proof fn height_agrees(sizes: Sizes, long: Both, touch: Both, value: Both, number: F32) {
  spec above = above_line(long, touch, value, number)
  spec height = above.over(sizes.stride)

  require sizes.are_usual(), number.abs() <= 1e15, is_within(F64(height.single), sizes.high)
  require sizes.long(long).agrees(), sizes.touch(touch).agrees(), as_value(value).agrees()

  claim is_within(F64(height.single) - height.double, sizes.height_loss())

  spec q = F64(sizes.stride)
  spec far = sizes.far
  spec line = Pair {
    single: (-long.single).mul_add(touch.single, value.single),
    double: -long.double * touch.double + value.double,
    size: 1.01 * (q * far * far + 1.1),
    error: u * (q * far * (6.09 * sizes.offset + 9.15 * far) + 4.15),
  }

  single.negate(sizes.long(long))
  single.multiply_and_add(
    sizes.long(long).negated(),
    sizes.touch(touch),
    as_value(value),
    line.size,
    line.error,
  )
  spec most = 1.0001 * q * sizes.high + 1e-25
  prove is_within(F64(above.single), most) by { cases above.single >= 0.0 }
  spec error = u * (far * (6.1 * sizes.offset + 9.17 * far) + 4.17 * sizes.gap + 1.01 * sizes.high)
  spec size = 1.01 * (sizes.high + error)
  single.subtract(number, line, most, q * size, q * error)
  single.divide(above.single, above.double, sizes.stride, size, error)
  spec tight = height.bounded(1.001 * size + tiny, 1.001 * error + 2.01 * u * size + tiny)
  single.loosen(tight, tight.size, sizes.height_loss())
}

proof fn level_is_low(sizes: Sizes, long: Both, touch: Both, value: Both, number: F32) {
  spec q = F64(sizes.stride)
  spec above = above_line(long, touch, value, number)

  require sizes.are_usual(),
    number.abs() <= 1e15,
    is_within(F64(above.over(sizes.stride).single), sizes.high)
  require sizes.long(long).agrees(), sizes.touch(touch).agrees(), as_value(value).agrees()

  claim is_within(F64(number - value.single), q * sizes.level())

  spec line = (-long.single).mul_add(touch.single, value.single)
  spec most = 1.0001 * q * sizes.high + 1e-25
  spec drop = 1.003 * q * sizes.far * sizes.far + 1e-6
  prove is_within(F64(above.single), most) by { cases above.single >= 0.0 }
  single.negate(sizes.long(long))
  single.product_moves_sum(sizes.long(long).negated(), sizes.touch(touch), as_value(value), drop)
  single.two_differences(number, line, value.single, most, drop, q * sizes.level())
}

// The phase of a level's steps at the origin.
spec fn phase_at_origin(stride: F32, before: F32, number: F32, value: Both, other: Both) -> Both {
  Both {
    single: (before * (1.0 / stride)).mul_add(number - value.single, other.single),
    double: F64(before) / F64(stride) * (F64(number) - value.double) + other.double,
  }
}

proof fn origin_agrees(sizes: Sizes, before: F32, number: F32, value: Both, other: Both) {
  spec q = F64(sizes.stride)
  spec phase = sizes.at_origin(phase_at_origin(sizes.stride, before, number, value, other))

  require sizes.are_usual(), 0.0 <= F64(before) <= sizes.order, number.abs() <= 1e15
  require as_value(value).agrees(), as_value(other).agrees()
  require is_within(F64(number - value.single), q * sizes.level())

  claim phase.agrees()

  spec most = sizes.order * sizes.gap
  spec ratio = Both { single: before, double: F64(before) }.over(sizes.stride)
  prove agree(before, F64(before), q * most, q * 0.0)
  single.divide(before, F64(before), sizes.stride, most, 0.0)
  single.loosen(
    ratio.bounded(1.001 * most + tiny, 1.001 * 0.0 + 2.01 * u * most + tiny),
    1.002 * most,
    2.02 * u * most,
  )
  spec above = Pair {
    single: number - value.single,
    double: F64(number) - value.double,
    size: 1.004 * q * sizes.level(),
    error: u * (3.01 + 1.002 * q * sizes.level()),
  }

  single.subtract(number, as_value(value), q * sizes.level(), above.size, above.error)
  single.multiply_and_add(
    ratio.bounded(1.002 * most, 2.02 * u * most),
    above,
    as_value(other),
    phase.size,
    phase.error,
  )
}

proof fn rate_agrees(stride: F32, scale: F64) {
  spec rate = Both { single: 1.0 / stride * F32(scale), double: scale / F64(stride) }

  require 1.0 <= stride <= 1e6, 1.0 <= scale <= 1e10

  claim as_rate(rate).agrees(), 1e-7 <= rate.double <= 1e11
}

proof fn phase_agrees(sizes: Sizes, touch: Both, rate: Both, origin: Both) {
  spec phase = F64(touch.single.mul_add(rate.single, origin.single))
  spec loss = sizes.phase_loss(rate.double)

  require sizes.are_usual(), 1e-7 <= rate.double <= 1e11
  require sizes.touch(touch).agrees(), as_rate(rate).agrees(), sizes.at_origin(origin).agrees()

  claim 0.0 <= (phase - (touch.double * rate.double + origin.double)).abs() <= loss, loss <= 1e20

  single.multiply_and_add(sizes.touch(touch), as_rate(rate), sizes.at_origin(origin), 1e16, loss)
}

proof fn distance_agrees(height: F32, d: F64, error: F64, rate: Both) {
  spec distance = height.abs().sqrt()
  spec root = F64(distance)
  spec off = (F64(distance * rate.single) - d * rate.double).abs()

  require height.abs() <= 1e7,
    0.0 <= d <= 1e4,
    0.0 <= error <= 1e3,
    is_within(F64(height) - d * d, error)
  require 1e-7 <= rate.double <= 1e11, as_rate(rate).agrees()

  claim off * root <= rate.double * (1.001 * error + 6.2 * u * F64(height).abs() + 1e-20),
    0.0 <= off <= 1e20

  prove is_within(F64(rate.single) - rate.double, 3.01 * u * rate.double),
    0.0 <= rate.single <= 1e12
  single.square_root(height, d, error)
  prove off <= rate.double * (1.0001 * (root - d).abs() + 4.03 * u * root) + 1e-35 by {
    cases root >= d, F64(rate.single) >= rate.double
  }

  prove root * root <= 1.0001 * F64(height.abs()) + 1e-30,
    F64(height.abs()) <= 1.00001 * F64(height).abs() + tiny
  prove off * root
    <= rate.double * (1.0002 * ((root - d).abs() * root) + 4.04 * u * (root * root)) + 1e-29
  prove 1.0002 * ((root - d).abs() * root) + 4.04 * u * (root * root)
    <= 1.0005 * error + 6.19 * u * F64(height).abs() + 1e-21
}

// An open level is within its line's error bound, which is little more than the radius squared.
proof fn level_is_near(height: F32, bound: Bound) {
  spec radius = F64(bound.radius)
  spec error = F64(bound.error)

  require 1e-4 <= radius <= 1e3, 0.0 <= error <= 1.0, 4.0 * error <= radius * radius
  require height.abs() <= bound.line_error()

  claim 0.0 <= F64(height.abs().sqrt()) <= 1.51 * radius
  claim is_within(F64(height), F64(height).abs()),
    F64(height).abs() <= 1.000001 * (radius * radius + 5.0 * error)
}

proof fn losses_add_up(sizes: Sizes, radius: F64, reach: F64, rate: F64, root: F64, error: F64) {
  spec as_height = sizes.phase_as_height(radius)

  require sizes.are_usual(), 1e-4 <= radius <= 1e3, 0.0 <= error <= 1.0, 1e-7 <= rate <= 1e11
  require sizes.far + radius <= 1.0021 * reach,
    0.0 <= reach <= 3e3,
    sizes.order * radius <= 0.501 * rate
  require sizes.high <= 1.000001 * (radius * radius + 5.0 * error), 0.0 <= root <= 1.51 * radius

  claim 1.00001 * sizes.phase_loss(rate) * root <= rate * as_height
  claim 1e-20 <= as_height, 0.0 <= sizes.height_loss()
  claim 1.002 * sizes.height_loss() + 6.2 * u * sizes.high + as_height
    <= sizes.total_loss(reach, error)

  prove sizes.order * sizes.gap >= 1.0
}

proof fn error_is_a_cubic(frames: Frames, k: Lane, reach: F32) {
  spec x = F64(reach)

  require 1e-5 <= x <= 3e3, 0.0 <= frames.constant_error[k] <= 1.0
  require 0.0 <= frames.linear_error[k] <= 1e6, 0.0 <= frames.cubic_error[k] <= 1e12

  claim F64(frames.error_at(k, reach))
    >= 0.99999 * (
      F64(frames.constant_error[k]) + F64(frames.linear_error[k]) * x + 14.0 * u * x * x
        + F64(frames.cubic_error[k]) * x * x * x
    )
}

proof fn error_is_enough(sizes: Sizes, frames: Frames, k: Lane, reach: F32, rest: Rest) {
  spec x = F64(reach)
  spec error = F64(frames.error_at(k, reach))
  spec least = least_for_rounding(frames, k, sizes.order)

  require sizes.are_usual(),
    1e-5 <= x <= 3e3,
    0.9 <= frames.scale[k] <= 2e10,
    frames.touch[k].abs() <= 1e7
  require 0.0 <= frames.constant_error[k] <= 1.0,
    0.0 <= frames.cubic_error[k] <= 1e12,
    frames.linear_error[k] <= 1e6,
    0.0 <= error <= 1.0
  require sizes.offset <= 1.001 * F64(frames.touch[k].abs()) + tiny
  require sizes.gap * F64(frames.scale[k]) <= 2.02 * sizes.order * x,
    rest.is_covered(frames, k, sizes.order, x)

  claim 1.002 * rest.off + sizes.total_loss(x, error) + 1e-19 <= 0.997 * error

  prove 0.0 <= least <= 10.0
  error_is_a_cubic(frames, k, reach)
  prove sizes.gap <= 2.021 * (sizes.order / F64(frames.scale[k])) * x
  prove sizes.total_loss(x, error) + 1e-19 <= 0.99 * (least * x + 13.6 * u * x * x) + 1e-5 * error
  prove least * x + rest.per_place * x <= 1.000001 * F64(frames.linear_error[k]) * x
}

// A step's place is off by `strides`, which is as much as this change in height would move it.
spec data Slip { strides: F64, height: F64 }

spec fn Slip.is_bounded(self, root: F64, rate: F64) -> Bool {
  0.0 <= @strides <= 1e20 and 0.0 <= @height and @strides * root <= rate * @height
}

proof fn smaller_slip_is_bounded(slip: Slip, most: F64, root: F64, rate: F64) {
  require 0.0 <= slip.strides <= most <= 1e20, 0.0 <= root <= 1e4, 1e-7 <= rate <= 1e11
  require 1e-20 <= slip.height <= 1e9, 1.00001 * most * root <= rate * slip.height
  claim slip.is_bounded(root, rate)
}

proof fn slips_are_allowed(a: Slip, b: Slip, root: F64, rate: Both, error: F32) {
  require 0.0 <= root <= 1e4, 1e-19 <= F64(error) <= 1.0
  require 1e-7 <= rate.double <= 1e11, as_rate(rate).agrees()
  require a.is_bounded(root, rate.double), b.is_bounded(root, rate.double)
  require a.height + b.height <= 0.998 * F64(error)
  claim (a.strides + b.strides) * root <= 0.999 * F64(error * rate.single)

  prove is_within(F64(rate.single) - rate.double, 3.01 * u * rate.double)
  prove 0.99999 * rate.double <= F64(rate.single) <= 1e12
}

proof fn heights_fit(loss: F64, high: F64, as_height: F64, total: F64, off: F64, error: F64) {
  spec height_off = 1.0001 * (loss + off) + tiny

  require 0.0 <= loss <= 1e9,
    0.0 <= high <= 1e7,
    0.0 <= as_height <= 1e9,
    0.0 <= off <= 1e30,
    error <= 1.0
  require 1.002 * loss + 6.2 * u * high + as_height <= total,
    1.002 * off + total + 1e-19 <= 0.997 * error

  claim 0.0 <= height_off <= error, 1e-19 <= error
  claim as_height + (1.001 * height_off + 6.2 * u * high + 1e-20) <= 0.998 * error
}
