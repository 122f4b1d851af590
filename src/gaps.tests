import random
import ./curves { draw, gentle_curve, plain_near_steps, planted }

// Returns how many steps survive that aren't near.
fn check(curve: Curve, near_steps: [Int]) -> Int {
  var survivors = Survivors.new(min(curve.count, 20_000))
  survivors.search(curve)
  steps = survivors.steps()
  expect steps.filter(step => curve.is_near(step)) == near_steps
  expect steps.is_sorted() and steps.all(step => 0 <= step < curve.count)
  expect Set.of(steps).size == steps.size
  steps.size - near_steps.size
}

test "it keeps every near step of any cubic" (cubic: Cubic, count: u8, tolerance: Width) {
  curve = Curve { cubic, count: Int(count) + 1, tolerance }
  _ = check(curve, plain_near_steps(curve))
}

test "it keeps every near step of a gentle curve" (seed: u64) {
  var rng = random.new(seed)
  (tolerance_bits, bend_bits) = (61 - rng.below(20), 118 - rng.below(30))
  curve = gentle_curve(edit rng, tolerance_bits, bend_bits)
  _ = check(curve, plain_near_steps(curve))
}

test "it matches the plain sieve on a long curve, and keeps few other steps" (seed: u64) {
  var rng = random.new(seed)
  count = 1 << (24 + rng.below(9))
  tolerance = rng.below((1 << 62) / count * 1000)
  c2 = draw(edit rng, 72 - rng.below(40))
  start = Cubic { c0: 0, c1: draw(edit rng, 127), c2, c3: c2 >> 50 }
  cubic = planted(edit rng, start, rng.below(count), tolerance)
  curve = Curve { cubic, count, tolerance }
  expect check(curve, sieve.near_steps(curve, count)) < 10
}

test "it gives up past the limit" {
  // The first two are left to the plain sieve, and the last is hopped along.
  slope = i128(each(0, 0x1234_5678_9abc_def1, 0x61c8_8646_80b5_83eb)) << 64
  curve = Curve { cubic: Cubic { c0: 0, c1: slope, c2: 0, c3: 0 }, count: 9999, tolerance: 1 << 55 }
  var survivors = Survivors.new(20)
  expect survivors.search(curve) fails TooMany {}
}
