// Sets up a lane for each cubic, and keeps its numbers small enough for single precision.
part of farey

// Two groups take turns, since each move waits a long time for its divisions and square roots.
const groups = 2
const lanes = 32
type Lane = Int where 0 <= it < lanes
type Row = [F32; lanes]
type LongRow = [F64; lanes]

// How many moves the lanes make in one frame.
const max_moves = 20
type Moves = Int where 1 <= it <= max_moves

// Strides and indexes are whole numbers of up to max_order * max_moves, so an F32 holds them
// exactly.
const max_order = 524_288.0
const min_bend = F64(1).ldexp(-66)
const max_bend = 0.01

// A lane is in doubt, and leaves its stretch to double precision, if its error is more than this
// share of the least gap between levels.
const max_error_times_order = 0.0625

// The relative error of one operation on F32s.
const unit_error = F32(1).ldexp(-24)

const two_to_minus_47 = F64(1).ldexp(-47)

// A higher order makes more stretches, and more of them are ruled out by their lines. The error
// bounds need bend * order^3 to be at most 1.
fn order_for(bend: F64) -> F64 { (0.98 / bend.cbrt()).floor().min_ignoring_nan(max_order) }

// A cubic in floats, turned over if need be so that it curves upward.
data Shape {
  value: F64,
  // The slope is from 0 to 1, and has two parts.
  slope_high: F64,
  slope_low: F64,
  bend: F64,
  twist: F64,
  count: F64,
  order: F64,
  // The tolerance, and what the F64s can lose.
  error: F64,
  // The last fraction that's at most the slope at step 0, and the denominator of one before it.
  numerator: Int,
  stride: Int,
  stride_before: Int,
}

// Returns none if the error bounds don't hold for this curve, or would leave all of it in doubt.
fn Shape.of(curve: Curve) -> Shape? {
  cubic = upward(curve.cubic)
  (slope, bend, twist) = (cubic.c1, in_turns(cubic.c2), in_turns(cubic.c3))
  count = F64(curve.count)

  // The coefficient of t^2 changes by at most 1/40 along the curve.
  if not min_bend <= bend <= max_bend or 120.0 * twist.abs() * count > bend { return none }
  order = order_for(bend)
  error = (F64(curve.tolerance) + 1.0 + 65_536.0 * (1.0 + bend * count * count)) * height_unit
  if error * order > max_error_times_order / 2.0 { return none }

  (numerator, stride, stride_before) =
    fraction_below(u64.wrap(slope >> 64), order.to_int_clamped(1))
  Shape {
    value: in_turns(cubic.c0),
    slope_high: F64(Int(u64.wrap(slope >> 64) >> 12)) * (4096.0 * height_unit),
    slope_low: in_turns(slope & ((1 << 76) - 1)),
    bend,
    twist,
    count,
    order,
    error,
    numerator,
    stride,
    stride_before,
  }
}

// Returns (p, q, r), where p / q is the last fraction of this order that's at most slope / 2^64,
// and p r is 1 modulo q.
fn fraction_below(slope: u64, order: Int) -> (Int, Int, Int) {
  require order >= 1
  claim 1 <= result.1 <= order, result.0 << 64 <= result.1 * slope
  claim (result.0 * result.2 - 1) % result.1 == 0
  claim every q in 1..order + 1 { ((q * slope) >> 64) * result.1 <= result.0 * q }

  // Euclid's algorithm closes in from both sides. Each gap is |q slope - p|, less one from above.
  var low = (0, 1), high = (1, 1), low_gap = slope, high_gap = ~slope
  while low.1 + high.1 <= order {
    invariant 1 <= low.1 <= order, 1 <= high.1 <= order, high.0 * low.1 - low.0 * high.1 == 1
    invariant low_gap == low.1 * slope - (low.0 << 64),
      high_gap + 1 == (high.0 << 64) - high.1 * slope

    if low_gap > high_gap {
      n = min(low_gap / (high_gap + 1), u64((order - low.1) / high.1))
      low = (low.0 + Int(n) * high.0, low.1 + Int(n) * high.1)
      low_gap -= n * (high_gap + 1)
    } else {
      n = min(high_gap.checked_div(low_gap) else u64.max_value(), u64((order - high.1) / low.1))
      high = (high.0 + Int(n) * low.0, high.1 + Int(n) * low.1)
      high_gap -= n * low_gap
    }
  }

  prove every q in 1..order + 1 { ((q * slope) >> 64) * low.1 <= low.0 * q } by {
    none_between(low, high, slope, (q * slope) >> 64, q)
  }

  proof inverse_in_range(low, high)
  (low.0, low.1, (-high.1).floor_mod(low.1))
}

// A longer frame is set up less often, but its far ends have more error, mostly from the twist.
fn Shape.best_moves(self) -> Moves {
  twist_per_stretch = @twist.abs() * @order / @bend
  (0.01 / twist_per_stretch).sqrt().sqrt().to_int_clamped(2, max_moves)
}

// Each lane's shape, and the fraction at which its frame began. A spare lane has the defaults.
data Shapes {
  value: LongRow = [0.0; lanes],
  slope_high: LongRow = [0.0; lanes],
  slope_low: LongRow = [0.0; lanes],
  bend: LongRow = [1.0; lanes],
  twist: LongRow = [0.0; lanes],
  count: LongRow = [1.0; lanes],
  // How much the slope rises along the curve, and the bend's relative change in one step.
  rise_to_end: LongRow = [0.0; lanes],
  change_per_step: LongRow = [0.0; lanes],
  // 1 / sqrt(bend)
  scale: LongRow = [1.0; lanes],
  inverse_order: LongRow = [1.0; lanes],
  // How many steps a lane usually covers in half a frame, and how far its stretches then reach.
  half_frame: LongRow = [0.0; lanes],
  usual_reach: Row = [0.0; lanes],
  numerator: LongRow = [0.0; lanes],
  inverse_stride: LongRow = [1.0; lanes],
  // How far that fraction is above the slope at step 0.
  rise: LongRow = [0.0; lanes],
}

inline fn Shapes.put(
  edit self,
  k: Lane,
  shape: Shape,
  moves: Moves,
  edit frames: Frames,
  edit fractions: Fractions,
) {
  scale = 1.0 / shape.bend.sqrt()
  (@value[k], @slope_high[k], @slope_low[k]) = (shape.value, shape.slope_high, shape.slope_low)
  (@bend[k], @twist[k], @count[k], @scale[k]) = (shape.bend, shape.twist, shape.count, scale)
  @rise_to_end[k] = shape.count * (2.0 * shape.bend + 3.0 * shape.twist * shape.count)
  @change_per_step[k] = 3.0 * shape.twist * scale * scale
  @inverse_order[k] = 1.0 / shape.order
  (@numerator[k], @inverse_stride[k]) = (F64(shape.numerator), 1.0 / F64(shape.stride))
  (fractions.stride[k], fractions.stride_before[k]) = (F32(shape.stride), F32(shape.stride_before))
  frames.order[k] = F32(shape.order + 0.5)

  // These bounds hold in every frame, since the scale changes by under 1.3%.
  frames.constant_error[k] = F32(1.01 * shape.error)
  frames.cubic_error[k] = F32(1.2 * shape.twist.abs() * scale * scale * scale)
  frames.least_linear_error[k] =
    F32((24.0 * F64(unit_error) * shape.order + shape.count * two_to_minus_47) / scale)
  frames.linear_error[k] = frames.least_linear_error[k]

  // The rest was found by timing, and has no effect on what's found.
  shortest_stretch = scale * @inverse_order[k] * @inverse_order[k]
  long_error = frames.error_at(k, F32(200.0 * shortest_stretch))
  frames.max_error[k] = long_error.min_ignoring_nan(F32(max_error_times_order * @inverse_order[k]))
  var half_move = (0.7 * shortest_stretch * scale).min_ignoring_nan(1.2 * shape.order)
  loop {
    @usual_reach[k] = F32(half_move / scale * (1.5 * F64(moves) + 4.0))
    if frames.error_at(k, 1.1 * @usual_reach[k]) <= frames.max_error[k] { break }
    half_move *= 0.8
  }

  @half_frame[k] = half_move * F64(moves)
}

// A new frame is made in three passes. This one puts each lane's origin where the lane should be
// halfway through the frame. Any step would give true answers.
inline fn Shapes.choose_origins(edit self, fractions: Fractions, edit frames: Frames) {
  for k in 0..lanes {
    stride = F64(fractions.stride[k])
    rough_numerator = @numerator[k].mul_add(stride, F64(fractions.index[k])) * @inverse_stride[k]
    (numerator, inverse) = (rough_numerator.round_half_even(), 1.0 / stride)
    rise = (-stride).mul_add(@slope_low[k], (-stride).mul_add(@slope_high[k], numerator)) * inverse
    (@numerator[k], @inverse_stride[k], @rise[k]) = (numerator, inverse, rise)

    untwisted = rise * (0.5 * @scale[k] * @scale[k])
    touch = (-0.5 * @change_per_step[k] * untwisted).mul_add(untwisted, untwisted)
    wanted = (touch + @half_frame[k]).round_half_even()
    frames.origin[k] = if wanted < 0.0 {
      0.0
    } else if wanted > @count[k] {
      @count[k]
    } else {
      wanted
    }
  }
}

// Describes each curve at its origin. Returns a mask of the lanes that have passed their curves'
// ends.
inline fn Shapes.describe(self, edit frames: Frames) -> u32 {
  var past_end = [F32(0); lanes]
  for k in 0..lanes {
    (bend, twist, origin) = (@bend[k], @twist[k], frames.origin[k])
    whole_rise = (@slope_high[k] * origin).round_half_even()
    straight = @slope_high[k].mul_add(origin, -whole_rise) + @value[k]
    sum = twist.mul_add(origin, bend).mul_add(origin, @slope_low[k]).mul_add(origin, straight)
    value = sum - sum.round_half_even()
    frames.value_high[k] = F32(value)
    frames.value_low[k] = F32(value - F64(F32(value)))

    // This series for (1 + change)^(-1/2) is off by under 2^-28.
    change = @change_per_step[k] * origin
    series = change.mul_add(0.273_437_5, -0.3125).mul_add(change, 0.375).mul_add(change, -0.5)
    half_scale = 0.5 * @scale[k] * series.mul_add(change, 1.0)
    rise_to_origin = origin * (3.0 * twist).mul_add(origin, bend + bend)
    frames.scale[k] = F32(half_scale + half_scale)
    frames.touch[k] = F32((@rise[k] - rise_to_origin) * half_scale)
    frames.touch_per_index[k] = F32(half_scale * @inverse_stride[k])
    frames.radius[k] = F32(half_scale * @inverse_order[k])

    rise_to_stretch = (-@inverse_stride[k]).mul_add(@inverse_order[k], @rise[k])
    past_end[k] = F32(rise_to_stretch - @rise_to_end[k])
  }

  masks.bitmask_x32(k => past_end[k] > 0.0)
}

// Starts each lane at its frame's first stretch. Returns a mask of the lanes that are in doubt.
inline fn Shapes.start(self, edit fractions: Fractions, edit frames: Frames) -> u32 {
  for k in 0..lanes {
    frames.linear_error[k] =
      frames.touch[k].abs().mul_add(7.0 * unit_error, frames.least_linear_error[k])
    first_reach = 1.001 * Bound.of(frames, k, 1.0 / fractions.stride[k], frames.touch[k]).reach
    frames.max_reach[k] = if first_reach > @usual_reach[k] { first_reach } else { @usual_reach[k] }
    (fractions.index_before[k], fractions.index[k]) = (-1.0, 0.0)
    fractions.value_before[k] = frames.value_times(k, fractions.stride_before[k])
  }

  masks.bitmask_x32(k => frames.error_at(k, frames.max_reach[k]) > frames.max_error[k])
}
