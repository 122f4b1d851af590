// Lefèvre's filter for a narrow tolerance, on many cubics side by side, one in each vector lane.
//
// The plain sieve takes a stretch, and runs Euclid's algorithm on its slope. This turns that
// around. One step of Euclid's algorithm gives the next fraction p / q that the curve's slope
// passes, among those whose q is at most some *order* (Farey's sequence). That fraction's stretch
// is where the slope is within 1 / (q order) of it, and by Dirichlet's theorem these cover the
// curve. The stretch's line is the tangent whose slope is exactly p / q.
//
// That line rises by a whole number in each *stride* of q steps. So whichever step one takes, the
// boundaries are at the same *levels* above the line, 1 / q apart. If the lowest level is beyond
// the line's error bound, the stretch is ruled out. Otherwise that level belongs to just one step
// in each stride, and the lane checks whether the curve can be at that level there.
//
// A lane works in single precision, with a bound on all that it loses. It only says where to look,
// and each step that's reported has been checked against the exact cubic.
import masks
import ./cubics { Cubic, in_turns }
import ./curves { Curve, StepCount, TooMany, rise_within }
import ./heights { height_unit }
import ./proofs/single { Pair, agree, is_within, tiny, u }
import ./sieve

part farey/batch
part farey/lanes
part farey/stretch
part farey/walk
part proofs/fractions
part proofs/lane
part proofs/lane_bound

// Returns the cubic, or its negative, whichever curves upward. Either is as near to a boundary.
fn upward(cubic: Cubic) -> Cubic {
  if cubic.c2 >= 0 { return cubic }
  Cubic { c0: 0 -% cubic.c0, c1: 0 -% cubic.c1, c2: 0 -% cubic.c2, c3: 0 -% cubic.c3 }
}

// Curves are taken this many at a time.
pub const batch_size = groups * lanes

// Returns true if this filter is the quickest for this many steps in all, given their coefficient
// of t^2 and the share of them that are near a boundary.
pub fn suits(bend: F64, density: F64, steps: Int) -> Bool {
  if not min_bend <= bend <= max_bend { return false }
  order = order_for(bend)
  density * order <= max_error_times_order / 2.0 and F64(steps) >= 8.0 * F64(batch_size) * order
}

// Returns each curve's near steps, in order. It may fail if there are too many to hold.
pub fn near_steps(curves: [Curve], limit: Size) -> List<List<Int>> {
  // Whatever it reports is right. That it reports every near step is only tested.
  claim if succeeds {
    result.size == curves.size and every i, steps in result {
      curves[i].are_near(steps) and rise_within(steps, 0, curves[i].count)
    }
  }

  var found = Found { curves, steps: List.filled(curves.size, List<Int>()), room: limit }
  for first in 0..curves.size by batch_size {
    search_batch(first, min(curves.size - first, batch_size), edit found)
  }

  // Neighboring stretches overlap.
  var lists = take found.steps
  for edit steps in lists { put_in_order(edit steps) }
  lists
}

inline fn put_in_order(edit steps: List<Int>) {
  claim every i in 1..steps.size { steps[i - 1] < steps[i] }
  claim every step in steps { (old steps).has(step) }
  claim every step in old steps { steps.has(step) }

  if steps.size < 2 { return }
  steps.sort()
  steps.dedup()
}

// The near steps that have been found on each curve, in any order.
type Found { curves: [Curve], steps: List<List<Int>>, room: Size }
  claim @steps.size == @curves.size and every i, steps in @steps { @curves[i].are_near(steps) }

fn Found.add(edit self, index: Size, step: Int) {
  proved require index < @curves.size,
    0 <= step < @curves[index].count,
    @curves[index].has_near(step)

  @room = Size.of(@room - 1) else fail TooMany {}
  @steps[index].push(step)
}

fn Found.search_plainly(edit self, index: Size, start: Int, end: Int) {
  proved require index < @curves.size, 0 <= start, end <= @curves[index].count

  steps = sieve.near_steps_between(@curves[index], start, end, @room)
  for step in steps { @add(index, step) }
}
