import random { Rng }
import ./curves { max_steps }

// The plain version tries every step, and adds up the terms one by one.
pub fn plain_near_steps(curve: Curve) -> List<Int> {
  Curve { cubic, count, tolerance } = curve
  var steps = List<Int>()
  for step in 0..count {
    t = i128(step)
    sum = cubic.c0 +% cubic.c1 *% t +% cubic.c2 *% (t * t) +% cubic.c3 *% (t * t * t)
    if (sum >> 64).abs() <= tolerance { steps.push(step) }
  }

  steps
}

fn check(curve: Curve) {
  expect near_steps(curve, curve.count) == plain_near_steps(curve)
}

// Returns a number of either sign, with up to this many bits.
pub fn draw(edit rng: Rng, bits: Int) -> i128 {
  ((i128(rng.below(1 << 62)) <<% 66) ^ (i128(rng.below(1 << 62)) << 4)) >> (127 - bits)
}

// Moves a cubic up or down, so that at this step it's just inside the tolerance.
pub fn planted(edit rng: Rng, cubic: Cubic, step: Int, tolerance: Width) -> Cubic {
  edge = if rng.below(2) == 0 { i128(-tolerance) << 64 } else { (i128(tolerance + 1) << 64) - 1 }
  Cubic { ..cubic, c0: cubic.c0 -% cubic.at(step) +% edge }
}

test "it matches the plain version on any cubic" (cubic: Cubic, count: u8, tolerance: Width) {
  check(Curve { cubic, count: Int(count) + 1, tolerance })
}

test "it matches the plain version on gentle curves" (seed: u64) {
  var rng = random.new(seed)
  count = 1 + rng.below(4000)
  tolerance = rng.below(1 << rng.below(58))
  bend_bits = 60 + rng.below(56)

  // Half of the slopes are near a simple fraction, where Euclid's algorithm ends early.
  fraction = i128.max_value() / (1 + rng.below(12)) *% i128(2 * rng.below(12))
  c1 = fraction +% draw(edit rng, if rng.below(2) == 0 { 127 } else { rng.below(127) })
  c2 = draw(edit rng, bend_bits)
  cubic = Cubic { c0: 0, c1, c2, c3: draw(edit rng, bend_bits - 8 - rng.below(30)) }
  check(Curve { cubic: planted(edit rng, cubic, rng.below(count), tolerance), count, tolerance })
}

test "it finds a step that's planted among billions" (seed: u64) {
  var rng = random.new(seed)
  c2 = draw(edit rng, rng.below(58))
  cubic = Cubic { c0: 0, c1: draw(edit rng, 127), c2, c3: draw(edit rng, rng.below(26)) }
  step = [0, max_steps - 1, rng.below(max_steps), rng.below(max_steps)][rng.below(4)]
  curve = Curve { cubic: planted(edit rng, cubic, step, 1000), count: max_steps, tolerance: 1000 }
  expect near_steps(curve, 100).has(step)
}

test "differences give the same lines as the polynomials do" (
  cubic: Cubic,
  spacing: u16,
  lift: i128,
) {
  var lines = [Line { value: 0, slope: 0 }; 9]
  fill_lines(cubic, 7, spacing, lift, edit lines)
  for i, line in lines { expect line == line_at(cubic, 7 + i * Int(spacing), lift) }
}

test "it gives up past the limit" {
  flat = Cubic { c0: 0, c1: 0, c2: 0, c3: 0 }
  expect near_steps(Curve { cubic: flat, count: 3, tolerance: 0 }, 3) == [0, 1, 2]
  expect near_steps(Curve { cubic: flat, count: max_steps, tolerance: 0 }, 3) fails TooMany {}
}
