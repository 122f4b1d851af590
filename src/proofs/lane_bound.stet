// A lane's error bound covers what it loses to single precision, when it tests a level. This states
// that, with what it assumes, and lane.stet has the lemmas.
part of farey

// A lane's frame before it was rounded to single precision.
spec data Unrounded {
  order: F64,
  scale: F64,
  touch: F64,
  touch_per_index: F64,
  // What `value_times` stands for, with the lane's stride and with the one before.
  value: F64,
  value_before: F64,
}

// A lane's numbers are in the ranges that the proof covers. The tests check this at every move.
fn is_in_range(frames: Frames, now: Fractions, k: Lane, order: F64) -> Bool {
  level = Level.of(frames, now, k)
  bound = Bound.of(frames, k, level.inverse, level.touch)
  (stride, radius, scale) = (F64(now.stride[k]), F64(bound.radius), F64(frames.scale[k]))
  1.0 <= stride <= order <= 1e6
    and 0.0 <= F64(now.stride_before[k]) <= order
    and 0.0 <= now.index[k] <= 1e8
    and level.number.abs() <= 1e15
    and level.touch.abs() <= 1e3
    and 1e-4 <= radius <= 1e3
    and 0.499 * scale <= order * stride * radius <= 0.5005 * scale
    and F64(frames.touch[k].abs()) <= 1999.0 * radius
    and 0.0 <= F64(bound.error) <= 1.0
    and 4.0 * F64(bound.error) <= radius * radius
    and 0.0 <= frames.constant_error[k] <= 1.0
    and 0.0 <= frames.cubic_error[k] <= 1e12
    and least_for_rounding(frames, k, order) <= F64(frames.linear_error[k]) <= 1e6
}

// This much of the linear term of a lane's error is for single precision.
fn least_for_rounding(frames: Frames, k: Lane, order: F64) -> F64 {
  u * (6.9 * F64(frames.touch[k].abs()) + 22.0 * order / F64(frames.scale[k]))
}

// All that's not single precision's fault: at a step, the parabola is within `off` of the level.
// That may use up the error's constant and cubic terms, `per_place` of its linear term, and a
// little of its square term, for the series that gives the frame's scale.
spec data Rest { off: F64, per_place: F64 }

spec fn Rest.is_covered(self, frames: Frames, k: Lane, order: F64, reach: F64) -> Bool {
  higher_terms = 0.25 * u * reach * reach + F64(frames.cubic_error[k]) * reach * reach * reach
  0.0 <= @per_place <= 1e6
    and least_for_rounding(frames, k, order) + @per_place <= F64(frames.linear_error[k])
    and 0.0 <= @off <= 0.992 * (F64(frames.constant_error[k]) + @per_place * reach + higher_terms)
}

spec fn Unrounded.rounds_to(self, frames: Frames, now: Fractions, k: Lane) -> Bool {
  1.0 <= @scale <= 1e10
    and @touch.abs() <= 1e7
    and 0.0 <= @touch_per_index <= 1e12
    and identical(frames.scale[k], F32(@scale))
    and identical(frames.touch[k], F32(@touch))
    and identical(frames.touch_per_index[k], F32(@touch_per_index))
    and agree(Level.of(frames, now, k).value, @value, 1.1, 3.0 * u)
    and agree(now.value_before[k], @value_before, 1.1, 3.0 * u)
}

// Take a step that's near an open level, and is `d` places from the touch in double precision. The
// lane finds that level's height to within its error. And its phase and its distance are off by
// less, between them, than `misses` allows.
pub proof fn single_precision_is_enough(
  frames: Frames,
  now: Fractions,
  k: Lane,
  exact: Unrounded,
  d: F64,
  rest: Rest,
) {
  spec level = Level.of(frames, now, k)
  spec bound = Bound.of(frames, k, level.inverse, level.touch)
  spec crossing = Crossing.of(frames, now, k, level)
  spec height = level.height * level.inverse

  // These are the same formulas in double precision.
  spec q = F64(now.stride[k])
  spec number = F64(level.number)
  spec long_touch = q.mul_add(exact.touch, F64(now.index[k]) * exact.touch_per_index)
  spec exact_height = (number - (-long_touch * (long_touch / q) + exact.value)) / q
  spec per_place = exact.scale / q
  spec at_origin = F64(now.stride_before[k]) / q * (number - exact.value) + exact.value_before
  spec phase_off = (F64(crossing.phase) - (long_touch / q * per_place + at_origin)).abs()
  spec place_off = (F64(crossing.distance * crossing.strides_per_place) - d * per_place).abs()

  require is_in_range(frames, now, k, exact.order), exact.rounds_to(frames, now, k)
  require height.abs() <= bound.line_error(),
    0.0 <= d <= 1e4,
    is_within(exact_height - d * d, rest.off)
  require rest.is_covered(frames, k, exact.order, F64(bound.reach))

  claim is_within(F64(height) - d * d, F64(bound.error))
  claim (phase_off + place_off) * F64(crossing.distance)
    <= 0.999 * F64(bound.error * crossing.strides_per_place)

  spec stride = now.stride[k]
  spec radius = F64(bound.radius)
  spec error = F64(bound.error)
  spec root = F64(crossing.distance)
  spec sizes = Sizes {
    stride,
    order: exact.order,
    offset: exact.touch.abs(),
    far: 1.002 * F64(level.touch).abs() + 0.001 * radius,
    high: F64(height).abs(),
    gap: 1.002 / q,
  }

  spec long = Both {
    single: stride.mul_add(F32(exact.touch), now.index[k] * F32(exact.touch_per_index)),
    double: long_touch,
  }

  spec touch = long.over(stride)
  spec value = Both { single: level.value, double: exact.value }
  spec other = Both { single: now.value_before[k], double: exact.value_before }
  spec rate = Both { single: crossing.strides_per_place, double: per_place }
  spec origin = phase_at_origin(stride, now.stride_before[k], level.number, value, other)
  level_is_near(height, bound)
  prove sizes.are_usual()
  long_touch_agrees(sizes, exact.touch, now.index[k], exact.touch_per_index, radius)
  touch_agrees(sizes, long)
  prove identical(above_line(long, touch, value, level.number).over(stride).single, height)
  height_agrees(sizes, long, touch, value, level.number)
  level_is_low(sizes, long, touch, value, level.number)
  origin_agrees(sizes, now.stride_before[k], level.number, value, other)
  rate_agrees(stride, exact.scale)
  phase_agrees(sizes, touch, rate, origin)
  losses_add_up(sizes, radius, F64(bound.reach), per_place, root, error)
  error_is_enough(sizes, frames, k, bound.reach, rest)
  spec height_off = 1.0001 * (sizes.height_loss() + rest.off) + tiny
  single.chain(F64(height), exact_height, d * d, sizes.height_loss(), rest.off)
  heights_fit(
    sizes.height_loss(),
    sizes.high,
    sizes.phase_as_height(radius),
    sizes.total_loss(F64(bound.reach), error),
    rest.off,
    error,
  )
  distance_agrees(height, d, height_off, rate)
  spec of_phase = Slip { strides: phase_off, height: sizes.phase_as_height(radius) }
  spec of_place = Slip {
    strides: place_off,
    height: 1.001 * height_off + 6.2 * u * sizes.high + 1e-20,
  }

  smaller_slip_is_bounded(of_phase, sizes.phase_loss(per_place), root, per_place)
  slips_are_allowed(of_phase, of_place, root, rate, bound.error)
}
