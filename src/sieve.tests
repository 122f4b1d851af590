import random
import ./curves { draw, gentle_curve, max_steps, plain_near_steps, planted }

fn check(curve: Curve) {
  expect near_steps(curve, curve.count) == plain_near_steps(curve)
}

test "it matches the plain version on any cubic" (cubic: Cubic, count: u8, tolerance: Width) {
  check(Curve { cubic, count: Int(count) + 1, tolerance })
}

test "it matches the plain version on gentle curves" (seed: u64) {
  var rng = random.new(seed)
  (tolerance_bits, bend_bits) = (rng.below(58), 60 + rng.below(56))
  check(gentle_curve(edit rng, tolerance_bits, bend_bits))
}

test "it finds a step that's planted among billions" (seed: u64) {
  var rng = random.new(seed)
  c2 = draw(edit rng, rng.below(58))
  cubic = Cubic { c0: 0, c1: draw(edit rng, 127), c2, c3: draw(edit rng, rng.below(26)) }
  step = [0, max_steps - 1, rng.below(max_steps), rng.below(max_steps)][rng.below(4)]
  curve = Curve { cubic: planted(edit rng, cubic, step, 1000), count: max_steps, tolerance: 1000 }
  expect near_steps(curve, 100).has(step)
}

test "differences give the same lines as the polynomials do" (
  cubic: Cubic,
  spacing: u16,
  lift: i128,
) {
  var lines = [Line { value: 0, slope: 0 }; 9]
  fill_lines(cubic, 7, spacing, lift, edit lines)
  for i, line in lines { expect line == line_at(cubic, 7 + i * Int(spacing), lift) }
}

test "it gives up past the limit" {
  flat = Cubic { c0: 0, c1: 0, c2: 0, c3: 0 }
  expect near_steps(Curve { cubic: flat, count: 3, tolerance: 0 }, 3) == [0, 1, 2]
  expect near_steps(Curve { cubic: flat, count: max_steps, tolerance: 0 }, 3) fails TooMany {}
}
