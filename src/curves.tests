// What the filters' tests share.
import random { Rng }

// The plain version tries every step, and adds up the terms one by one.
pub fn plain_near_steps(curve: Curve) -> List<Int> {
  Curve { cubic, count, tolerance } = curve
  var steps = List<Int>()
  for step in 0..count {
    t = i128(step)
    sum = cubic.c0 +% cubic.c1 *% t +% cubic.c2 *% (t * t) +% cubic.c3 *% (t * t * t)
    if (sum >> 64).abs() <= tolerance { steps.push(step) }
  }

  steps
}

// Returns a number of either sign, with up to this many bits.
pub fn draw(edit rng: Rng, bits: Int) -> i128 {
  ((i128(rng.below(1 << 62)) <<% 66) ^ (i128(rng.below(1 << 62)) << 4)) >> (127 - bits)
}

// Moves a cubic up or down, so that at this step it's just inside the tolerance.
pub fn planted(edit rng: Rng, cubic: Cubic, step: Int, tolerance: Width) -> Cubic {
  edge = if rng.below(2) == 0 { i128(-tolerance) << 64 } else { (i128(tolerance + 1) << 64) - 1 }
  Cubic { ..cubic, c0: cubic.c0 -% cubic.at(step) +% edge }
}

// Returns a curve that's short enough to try each step, with one just inside its tolerance.
pub fn gentle_curve(edit rng: Rng, tolerance_bits: Int, bend_bits: Int) -> Curve {
  count = 1 + rng.below(4000)
  tolerance = rng.below(1 << tolerance_bits)

  // Half of the slopes are near a simple fraction, where Euclid's algorithm ends early.
  fraction = i128.max_value() / (1 + rng.below(12)) *% i128(2 * rng.below(12))
  c1 = fraction +% draw(edit rng, if rng.below(2) == 0 { 127 } else { rng.below(127) })
  c2 = draw(edit rng, bend_bits)
  cubic = Cubic { c0: 0, c1, c2, c3: draw(edit rng, bend_bits - 8 - rng.below(30)) }
  Curve { cubic: planted(edit rng, cubic, rng.below(count), tolerance), count, tolerance }
}
