// Lefèvre's filter for a narrow tolerance, on many cubics side by side, one in each vector lane.
//
// The plain sieve takes a stretch, and runs Euclid's algorithm on its slope. This turns that
// around. One step of Euclid's algorithm gives the next fraction p / q that the curve's slope
// passes, among those whose q is at most some *order* (Farey's sequence). That fraction's stretch
// is where the slope is within 1 / (q order) of it, and by Dirichlet's theorem these cover the
// curve. The stretch's line is the tangent whose slope is exactly p / q.
//
// That line rises by a whole number in each *stride* of q steps. So whichever step one takes, the
// boundaries are at the same *levels* above the line, 1 / q apart. If the lowest level is beyond
// the line's error bound, the stretch is ruled out. Otherwise that level belongs to just one step
// in each stride, and the lane checks whether the curve can be at that level there.
//
// A lane works in single precision, with a bound on all that it loses. It only says where to look,
// and each step that's reported has been checked against the exact cubic.
import masks
import ./euclid { Width }
import ./sieve { Cubic, StepCount, TooMany }

part farey/lanes, farey/walk

pub data Curve { cubic: Cubic, count: StepCount, tolerance: Width }

// Curves are taken this many at a time.
pub const batch_size = groups * lanes

// Returns true if this filter is the quickest for a cubic with this coefficient of t^2, where this
// share of the steps is near a boundary.
pub fn suits(bend: F64, density: F64) -> Bool {
  min_bend <= bend <= max_bend and density * order_for(bend) <= max_error_times_order / 2.0
}

// Returns each curve's near steps, in order. It may fail if there are too many to hold.
pub fn near_steps(curves: [Curve], limit: Size) -> List<List<Int>> {
  var found = Found { steps: List.filled(curves.size, List<Int>()), room: limit }
  for first in 0..curves.size by batch_size {
    search_batch(curves[first..min(first + batch_size, curves.size)], first, edit found)
  }

  // Neighboring stretches overlap.
  for edit steps in found.steps {
    steps.sort()
    steps.dedup()
  }

  found.steps
}

type Found { steps: List<List<Int>>, room: Size }

fn Found.add(edit self, index: Size, step: Int) {
  @room = Size.of(@room - 1) else fail TooMany {}
  @steps[index].push(step)
}

// Leaves the steps from `start` up to `end` to the plain sieve.
fn Found.search_plainly(edit self, index: Size, curve: Curve, start: Int, end: Int) {
  if start >= end { return }
  for step in sieve.near_steps(curve.cubic.from(start), end - start, curve.tolerance, @room) {
    @add(index, start + step)
  }
}

simd fn search_batch(curves: [Curve], first_index: Size, edit found: Found) {
  require curves.size <= batch_size

  // These are locals so that their rows are aligned.
  var shapes = [Shapes {}; groups], frames = [Frames {}; groups], scratch = [Scratch {}; groups]
  var trail = [[Fractions {}; groups]; max_moves + 1], flags = [[u32(0); groups]; max_moves]
  var live = [u32(0); groups], moves: Moves = max_moves
  for i, curve in curves {
    if Shape.of(curve) is some(shape) {
      shapes[i / lanes].put(i % lanes, shape, edit frames[i / lanes], edit trail[0][i / lanes])
      live[i / lanes] |= u32(1) << (i % lanes)
      moves = min(moves, shape.best_moves())
    } else {
      found.search_plainly(first_index + i, curve, 0, curve.count)
    }
  }

  loop {
    for g in 0..groups {
      live[g] &= ~shapes[g].reframe(moves, edit trail[0][g], edit frames[g])
    }

    if live.all(mask => mask == 0) { return }
    for at in 0..moves {
      move(frames, trail[at], edit trail[at + 1], edit scratch, edit flags[at])
    }

    var flagged: u64 = 0
    for at in 0..moves {
      for g in 0..groups {
        flagged |= u64(Int(flags[at][g] & live[g] != 0)) << (groups * at + g)
      }
    }

    while flagged != 0 {
      place = masks.first_set_bit(flagged)
      flagged = masks.clear_first_set_bit(flagged)
      (at, g) = (place / groups, place % groups)
      var mask = u64(flags[at][g] & live[g])
      while mask != 0 {
        k = masks.first_set_bit(mask)
        mask = masks.clear_first_set_bit(mask)
        i = g * lanes + k
        look_closer(frames[g], trail[at][g], k, curves[i], first_index + i, edit found)
      }
    }

    trail[0] = trail[moves]
  }
}

// Searches the part of a lane's stretch that the lane couldn't rule out.
fn look_closer(
  frames: Frames,
  fractions: Fractions,
  k: Lane,
  curve: Curve,
  index: Size,
  edit found: Found,
) {
  level = Level.of(frames, fractions, k)
  bound = Bound.of(frames, k, level.inverse, level.touch)
  (scale, reach, error) = (F64(frames.scale[k]), F64(bound.reach), F64(bound.error))
  touch = frames.origin[k] + F64(level.touch) * scale
  slack = 8.0 * F64(unit_error) * (F64(frames.touch[k].abs()) + reach) * scale + 1.0
  if bound.error > frames.max_error[k] {
    // The cubic term moves the stretch's ends.
    drift = (1.5 * F64(frames.cubic_error[k]) * reach).min_ignoring_nan(0.04) * reach
    radius = (F64(bound.radius) + drift) * scale + slack
    (start, end) = curve.steps_between(touch - radius, touch + radius)
    return found.search_plainly(index, curve, start, end)
  }

  // The curve is at this level once on each side of where the line touches it.
  height = F64(level.height * level.inverse)
  inner = (height - error).max_ignoring_nan(0.0).sqrt() * scale - slack
  outer = (height + error).max_ignoring_nan(0.0).sqrt() * scale + slack
  stride = whole(fractions.stride[k])
  number = whole(level.number + (fractions.stride[k] * frames.value_high[k]).round_half_even())
  on_level = frames.origin[k].to_int_clamped() - whole(fractions.stride_before[k]) * number
  for (low, high) in [(touch - outer, touch - inner), (touch + inner, touch + outer)] {
    (start, end) = curve.steps_between(low, high)
    var step = start + (on_level - start).floor_mod(stride)
    while step < end {
      if -curve.tolerance <= curve.cubic.height(step) <= curve.tolerance { found.add(index, step) }
      step += stride
    }
  }
}

// Returns the first step from `low` on, and the first after `high`.
inline fn Curve.steps_between(self, low: F64, high: F64) -> (Int, Int) {
  (low.ceil().to_int_clamped(0, @count), (high + 1.0).to_int_clamped(0, @count))
}

inline fn whole(x: F32) -> Int {
  F64(x).to_int() else panic("a lane's whole numbers are small")
}
