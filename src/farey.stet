// Lefèvre's filter for a narrow tolerance, on many cubics side by side, one in each vector lane.
//
// The plain sieve takes a stretch, and runs Euclid's algorithm on its slope. This turns that
// around. One step of Euclid's algorithm gives the next fraction p / q that the curve's slope
// passes, among those whose q is at most some *order* (Farey's sequence). That fraction's stretch
// is where the slope is within 1 / (q order) of it, and by Dirichlet's theorem these cover the
// curve. The stretch's line is the tangent whose slope is exactly p / q.
//
// That line rises by a whole number in each *stride* of q steps. So whichever step one takes, the
// boundaries are at the same *levels* above the line, 1 / q apart. If the lowest level is beyond
// the line's error bound, the stretch is ruled out. Otherwise that level belongs to just one step
// in each stride, and the lane checks whether the curve can be at that level there.
//
// A lane works in single precision, with a bound on all that it loses. It only says where to look,
// and each step that's reported has been checked against the exact cubic.
import masks
import ./cubics { Cubic, in_turns }
import ./curves { Curve, StepCount, TooMany, rise_within }
import ./heights { height_unit }
import ./sieve
import ./single { Pair, agree, is_within, tiny, u }

part farey/lanes, farey/rounding, farey/stretch, farey/walk, proofs/fractions, proofs/lane

// Returns the cubic, or its negative, whichever curves upward. Either is as near to a boundary.
fn upward(cubic: Cubic) -> Cubic {
  if cubic.c2 >= 0 { return cubic }
  Cubic { c0: 0 -% cubic.c0, c1: 0 -% cubic.c1, c2: 0 -% cubic.c2, c3: 0 -% cubic.c3 }
}

// Curves are taken this many at a time.
pub const batch_size = groups * lanes

// Returns true if this filter is the quickest for this many steps in all, given their coefficient
// of t^2 and the share of them that are near a boundary.
pub fn suits(bend: F64, density: F64, steps: Int) -> Bool {
  if not min_bend <= bend <= max_bend { return false }
  order = order_for(bend)
  density * order <= max_error_times_order / 2.0 and F64(steps) >= 8.0 * F64(batch_size) * order
}

// Returns each curve's near steps, in order. It may fail if there are too many to hold.
pub fn near_steps(curves: [Curve], limit: Size) -> List<List<Int>> {
  // Whatever it reports is right. That it reports every near step is only tested.
  claim if succeeds {
    result.size == curves.size and every i, steps in result {
      curves[i].are_near(steps) and rise_within(steps, 0, curves[i].count)
    }
  }

  var found = Found { curves, steps: List.filled(curves.size, List<Int>()), room: limit }
  for first in 0..curves.size by batch_size {
    search_batch(first, min(curves.size - first, batch_size), edit found)
  }

  // Neighboring stretches overlap.
  var lists = take found.steps
  for edit steps in lists { put_in_order(edit steps) }
  lists
}

inline fn put_in_order(edit steps: List<Int>) {
  claim every i in 1..steps.size { steps[i - 1] < steps[i] }
  claim every step in steps { (old steps).has(step) }
  claim every step in old steps { steps.has(step) }

  if steps.size < 2 { return }
  steps.sort()
  steps.dedup()
}

// The near steps that have been found on each curve, in any order.
type Found { curves: [Curve], steps: List<List<Int>>, room: Size }
  claim @steps.size == @curves.size and every i, steps in @steps { @curves[i].are_near(steps) }

fn Found.add(edit self, index: Size, step: Int) {
  proved require index < @curves.size,
    0 <= step < @curves[index].count,
    @curves[index].has_near(step)

  @room = Size.of(@room - 1) else fail TooMany {}
  @steps[index].push(step)
}

fn Found.search_plainly(edit self, index: Size, start: Int, end: Int) {
  proved require index < @curves.size, 0 <= start, end <= @curves[index].count

  steps = sieve.near_steps_between(@curves[index], start, end, @room)
  for step in steps { @add(index, step) }
}

simd fn search_batch(first_index: Size, count: Size, edit found: Found) {
  require count <= batch_size

  // These are locals so that their rows are aligned.
  var shapes = [Shapes {}; groups], frames = [Frames {}; groups], scratch = [Scratch {}; groups]
  var trail = [[Fractions {}; groups]; max_moves + 1], flags = [u64(0); max_moves]
  var live: u64 = 0, moves: Moves = max_moves
  for i in 0..count {
    curve = found.curves[first_index + i]
    if Shape.of(curve) is some(shape) {
      if live == 0 { moves = shape.best_moves() }
      shapes[i / lanes].put(
        i % lanes,
        shape,
        moves,
        edit frames[i / lanes],
        edit trail[0][i / lanes],
      )
      live |= u64(1) << i
    } else {
      found.search_plainly(first_index + i, 0, curve.count)
    }
  }

  used_groups = count.ceil_div(lanes)
  loop {
    for g in 0..used_groups { shapes[g].choose_origins(trail[0][g], edit frames[g]) }
    for g in 0..used_groups {
      live &= ~(u64(shapes[g].describe(edit frames[g])) << (g * lanes))
    }

    var in_doubt: u64 = 0
    for g in 0..used_groups {
      in_doubt |= live & (u64(shapes[g].start(edit trail[0][g], edit frames[g])) << (g * lanes))
    }

    while in_doubt != 0 {
      i = masks.first_set_bit(in_doubt)
      in_doubt = masks.clear_first_set_bit(in_doubt)
      (g, k) = (i / lanes, i % lanes)
      settle_doubt(edit frames[g], edit trail[0][g], k, first_index + i, edit found)
    }

    if live == 0 { return }
    var flagged_moves: u64 = 0
    for at in 0..moves {
      flags[at] = move(frames, trail[at], edit trail[at + 1], edit scratch) & live
      flagged_moves |= u64(Int(flags[at] != 0)) << at
    }

    while flagged_moves != 0 {
      at = masks.first_set_bit(flagged_moves)
      i = masks.first_set_bit(flags[at])
      flags[at] = masks.clear_first_set_bit(flags[at])
      flagged_moves ^= u64(Int(flags[at] == 0)) << at
      (g, k) = (i / lanes, i % lanes)
      look_closer(frames[g], trail[at][g], k, first_index + i, edit found)
    }

    trail[0] = trail[moves]
  }
}

// Searches the first stretch of a lane's frame for it, and has it wait at the next one.
fn settle_doubt(
  edit frames: Frames,
  edit fractions: Fractions,
  k: Lane,
  index: Size,
  edit found: Found,
) {
  (stride, stride_before) = (whole_of(fractions.stride[k]), whole_of(fractions.stride_before[k]))
  (start, end) = frames.first_stretch(k, fractions.stride[k], found.curves[index].count)
  found.search_stretch(index, stride, stride_before, start, end)

  order = whole_of(frames.order[k].floor())
  fractions.stride[k] = F32(order - (order + stride_before) % stride)
  fractions.stride_before[k] = F32(stride)
  (fractions.index_before[k], fractions.index[k]) = (0.0, 1.0)
  fractions.tested_to[k] = lowest_height
  frames.max_reach[k] = -1.0
}

// Returns the steps at which a frame's first stretch starts and ends.
inline fn Frames.first_stretch(self, k: Lane, stride: F32, count: StepCount) -> (Int, Int) {
  bound = Bound.of(self, k, 1.0 / stride, @touch[k])

  // The cubic term moves the stretch's ends.
  (scale, reach) = (F64(@scale[k]), F64(bound.reach))
  drift = (1.5 * F64(@cubic_error[k]) * reach).min_ignoring_nan(0.04) * reach
  radius = (F64(bound.radius) + drift) * scale + @slack(k, bound)
  center = @origin[k] + F64(@touch[k]) * scale
  ((center - radius).to_int_clamped(0, count), (center + radius + 1.0).to_int_clamped(0, count))
}

// Bounds how many steps a place in the stretch is off by, for rounding.
inline fn Frames.slack(self, k: Lane, bound: Bound) -> F64 {
  F64(10.0 * unit_error * (@touch[k].abs() + bound.reach) * @scale[k]) + 0.001
}

// Tries the steps at a level that a lane couldn't rule out.
fn look_closer(frames: Frames, fractions: Fractions, k: Lane, index: Size, edit found: Found) {
  level = Level.of(frames, fractions, k)
  bound = Bound.of(frames, k, level.inverse, level.touch)
  (scale, error, slack) = (F64(frames.scale[k]), F64(bound.error), frames.slack(k, bound))

  // The curve is at this level once on each side of where the line touches it.
  height = F64(level.height * level.inverse)
  inner = (height - error).max_ignoring_nan(0.0).sqrt() * scale - slack
  outer = (height + error).max_ignoring_nan(0.0).sqrt() * scale + slack
  stride = fractions.stride[k]
  dropped = (stride * frames.value_high[k]).round_half_even()
  on_level = -F64(fractions.stride_before[k]) * F64(level.number + dropped)
  steps = Steps {
    first: whole_of(frames.origin[k] + on_level),
    stride: whole_of(stride),
    inverse_stride: 1.0 / F64(stride),
  }

  center = F64(level.touch) * scale - on_level
  found.try_between(index, steps, center - outer, center - inner)
  found.try_between(index, steps, center + inner, center + outer)
}
