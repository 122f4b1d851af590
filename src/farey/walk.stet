// One move of each lane: it tests one level of its stretch, and takes Euclid's step to the next
// stretch if no other level is within the line's error bound.
part of farey

// Each lane's curve near a step that's called its origin. A *place* is a distance from there, in
// units of `scale` steps, so that the curve is d^2 above any tangent at a distance of d.
data Frames {
  origin: LongRow = [0.0; lanes],
  scale: Row = [0.0; lanes],
  // The order, and a half to keep a quotient away from whole numbers.
  order: Row = [1.5; lanes],
  // The curve's height at the origin, as the sum of two parts.
  value_high: Row = [0.0; lanes],
  value_low: Row = [0.0; lanes],
  // A fraction's line touches the curve at the place touch + index * touch_per_index / stride.
  touch: Row = [0.0; lanes],
  touch_per_index: Row = [0.0; lanes],
  // Its stretch reaches radius / stride from there.
  radius: Row = [0.0; lanes],
  // A lane whose stretch reaches farther than this waits for its next frame, so its error stays
  // small.
  max_reach: Row = [0.0; lanes],
  // See `Bound`.
  constant_error: Row = [0.0; lanes],
  least_linear_error: Row = [0.0; lanes],
  linear_error: Row = [0.0; lanes],
  cubic_error: Row = [0.0; lanes],
  max_error: Row = [0.0; lanes],
}

// Keeps a lane where it is until its next frame, which sets its `max_reach` again. No stretch's
// reach is negative, so each move finds this one too far, and neither tests it nor leaves it.
inline fn Frames.park(edit self, k: Lane) { @max_reach[k] = -1.0 }

// Returns the origin's height times a stride, less the nearest whole number.
inline fn Frames.value_times(self, k: Lane, stride: F32) -> F32 {
  whole_part = (stride * @value_high[k]).round_half_even()
  stride.mul_add(@value_low[k], stride.mul_add(@value_high[k], -whole_part))
}

// Rounding can put a level a little below its line, by at most max_error_times_order.
const lowest_height: F32 = -0.07

// Each lane's fraction p / q, and the one before. If its frame began at a / b, the *index* p b - a
// q stands for the numerator, and is much smaller.
data Fractions {
  stride: Row = [1.0; lanes],
  stride_before: Row = [0.0; lanes],
  index: Row = [0.0; lanes],
  index_before: Row = [0.0; lanes],
  value_before: Row = [0.0; lanes],
  // The levels below this height have been tested.
  tested_to: Row = [lowest_height; lanes],
}

// The next level that a lane has to test. Heights here are multiplied by the stride, so that the
// levels are at whole numbers.
data Level {
  inverse: F32,  // 1 / stride
  touch: F32,    // the place at which the line touches the curve
  value: F32,    // the curve's height at the origin
  number: F32,   // the level's height
  height: F32,   // how far that is above the line
}

inline fn Level.of(frames: Frames, fractions: Fractions, k: Lane) -> Level {
  stride = fractions.stride[k]
  inverse = 1.0 / stride
  long_touch = stride.mul_add(frames.touch[k], fractions.index[k] * frames.touch_per_index[k])
  touch = long_touch * inverse
  value = frames.value_times(k, stride)
  line = (-long_touch).mul_add(touch, value)
  number = (line + fractions.tested_to[k]).ceil()
  Level { inverse, touch, value, number, height: number - line }
}

// No place in the stretch is much farther from the origin than `reach`. If a step at a distance d
// from the touch is near a level whose height is y, then |y - d^2| is at most `error`, with enough
// left over for the rounding of `misses`. The error is a cubic in the reach:
// - Its constant term is the tolerance, and the F64s' rounding of the origin's height.
// - Its last term bounds the curve's own cubic term, which the frame leaves out.
// - The other two are for single precision, and the F64s' rounding of the touch. That they're
//   enough for single precision is proved in proofs/lane_bound.stet.
data Bound { radius: F32, reach: F32, error: F32 }

inline fn Bound.of(frames: Frames, k: Lane, inverse: F32, touch: F32) -> Bound {
  radius = frames.radius[k] * inverse
  reach = touch.abs() + radius
  Bound { radius, reach, error: frames.error_at(k, reach) }
}

inline fn Frames.error_at(self, k: Lane, reach: F32) -> F32 {
  reach
    .mul_add(@cubic_error[k], 14.0 * unit_error)
    .mul_add(reach, @linear_error[k])
    .mul_add(reach, @constant_error[k])
}

// The curve is at most this far above the line. The cubic term can lengthen the stretch by as much
// as adds three times the error.
inline fn Bound.line_error(self) -> F32 { @radius.mul_add(@radius, 5.0 * @error) }

// Where a level's steps are, and where the curve is at its height.
data Crossing {
  // Counted in strides, the steps are this far before the touch, plus whole numbers.
  phase: F32,
  // The curve is at the level this many places from the touch, on each side.
  distance: F32,
  strides_per_place: F32,
}

inline fn Crossing.of(frames: Frames, fractions: Fractions, k: Lane, level: Level) -> Crossing {
  ratio = fractions.stride_before[k] * level.inverse
  strides_per_place = level.inverse * frames.scale[k]
  at_origin = ratio.mul_add(level.number - level.value, fractions.value_before[k])
  Crossing {
    phase: level.touch.mul_add(strides_per_place, at_origin),
    distance: (level.height * level.inverse).abs().sqrt(),
    strides_per_place,
  }
}

// What one pass of a move leaves for the next.
data Scratch {
  inverse: Row = [0.0; lanes],
  touch: Row = [0.0; lanes],
  value: Row = [0.0; lanes],
  number: Row = [0.0; lanes],
  height: Row = [0.0; lanes],
  phase: Row = [0.0; lanes],
  distance: Row = [0.0; lanes],
  strides_per_place: Row = [0.0; lanes],
  allowed_miss: Row = [0.0; lanes],
}

inline fn Scratch.level(self, k: Lane) -> Level {
  Level {
    inverse: @inverse[k],
    touch: @touch[k],
    value: @value[k],
    number: @number[k],
    height: @height[k],
  }
}

// Returns the lanes that couldn't rule out their levels. Each pass is short, so that the processor
// can overlap the groups.
inline fn move(
  all_frames: [Frames; groups],
  all_fractions: [Fractions; groups],
  edit all_next: [Fractions; groups],
  edit all_scratch: [Scratch; groups],
) -> LaneSet {
  for g in 0..groups {
    edit scratch = all_scratch[g]
    for k in 0..lanes {
      level = Level.of(all_frames[g], all_fractions[g], k)
      (scratch.inverse[k], scratch.touch[k]) = (level.inverse, level.touch)
      (scratch.value[k], scratch.number[k]) = (level.value, level.number)
      scratch.height[k] = level.height
    }
  }

  for g in 0..groups {
    test_lines(all_frames[g], all_fractions[g], edit all_next[g], edit all_scratch[g])
  }

  var flags: LaneSet = 0
  for g in 0..groups {
    flags |= in_group(g, masks.bitmask_x32(k => not all_scratch[g].misses(k)))
  }

  flags
}

inline fn test_lines(frames: Frames, now: Fractions, edit next: Fractions, edit scratch: Scratch) {
  for k in 0..lanes {
    (inverse, stride, index) = (scratch.inverse[k], now.stride[k], now.index[k])
    bound = Bound.of(frames, k, inverse, scratch.touch[k])
    is_active = bound.reach <= frames.max_reach[k]

    line_error = bound.line_error()
    height = scratch.height[k] * inverse
    is_open = is_active & (height <= line_error)

    crossing = Crossing.of(frames, now, k, scratch.level(k))
    (scratch.phase[k], scratch.distance[k]) = (crossing.phase, crossing.distance)
    scratch.strides_per_place[k] = crossing.strides_per_place
    scratch.allowed_miss[k] = if is_open { bound.error * crossing.strides_per_place } else { 0.0 }

    // The next stride is the order less the remainder of dividing order + stride_before by this
    // one.
    quotient = frames.order[k].mul_add(inverse, now.stride_before[k] * inverse).floor()
    has_more = is_active & (height + inverse <= line_error)
    is_done = is_active != has_more
    next.stride[k] = if is_done { quotient.mul_add(stride, -now.stride_before[k]) } else { stride }
    next.index[k] = if is_done { quotient.mul_add(index, -now.index_before[k]) } else { index }
    next.stride_before[k] = if is_done { stride } else { now.stride_before[k] }
    next.index_before[k] = if is_done { index } else { now.index_before[k] }
    next.value_before[k] = if is_done { scratch.value[k] } else { now.value_before[k] }
    next.tested_to[k] = if has_more { scratch.height[k] + 0.5 } else { lowest_height }
  }
}

// Returns true if the curve is at the level only between the level's steps. An error of e in its
// height moves its distance by at most e / distance.
inline fn Scratch.misses(self, k: Lane) -> Bool {
  miss = from_whole(@phase[k]) - from_whole(@distance[k] * @strides_per_place[k])
  (miss * @distance[k]).abs() >= @allowed_miss[k]
}

inline fn from_whole(x: F32) -> F32 { (x - x.round_half_even()).abs() }
