import random { Rng }
import ./euclid { Width }
import ./sieve { draw, planted }

// Returns a curve of up to 2^stretch_bits stretches, with one step just inside its tolerance.
fn any_curve(edit rng: Rng, stretch_bits: Int) -> Curve {
  order_bits = 2 + rng.below(21)
  count = 1 + rng.below(1 << min(order_bits + rng.below(stretch_bits + 1), 32))
  c2 = draw(edit rng, 128 - 3 * order_bits)
  c3 = (c2 / 100 / count) >> [0, 0, rng.below(8), rng.below(40)][rng.below(4)]
  tolerance = rng.below(1 << (60 - order_bits - rng.below(30)))

  // Half of the slopes are near a fraction whose stretch is longer than most.
  denominator = 1 + rng.below(1 << rng.below(order_bits))
  fraction = i128.max_value() / denominator *% i128(2 * rng.below(denominator))
  offset_bits = if rng.below(2) == 0 { 127 } else { 128 - 2 * order_bits + rng.below(8) - 4 }
  c1 = fraction +% draw(edit rng, min(offset_bits, 127))
  cubic = Cubic { c0: 0, c1, c2, c3: if rng.below(2) == 0 { c3 } else { -c3 } }
  step = [0, count - 1, rng.below(count), rng.below(count)][rng.below(4)]
  Curve { cubic: planted(edit rng, cubic, step, tolerance), count, tolerance }
}

fn check(curves: [Curve]) {
  plain = curves.map(curve => sieve.near_steps(curve.cubic, curve.count, curve.tolerance, 1 << 32))
  expect near_steps(curves, 1 << 32) == plain
}

test "it matches the plain sieve on any cubics" (cubics: List<Cubic>, count: u8, tolerance: Width) {
  check(cubics.map(cubic => Curve { cubic, count: Int(count) + 1, tolerance }))
}

test "it matches the plain sieve on gentle curves" (seed: u64) {
  var rng = random.new(seed)
  check(List.filled_by(1 + rng.below(80), _ => any_curve(edit rng, 6)))
}

// With little twist, the frames are as long as they get, and so have the most rounding error.
test "it matches the plain sieve through many long frames" (seed: u64) {
  var rng = random.new(seed), curves = List<Curve>()
  while curves.size < 16 {
    curve = any_curve(edit rng, 9)
    if Shape.of(curve) is some(shape) and shape.best_moves() == max_moves { curves.push(curve) }
  }

  check(curves)
}

test "it finds a step that's planted far along a curve" {
  var rng = random.new(1)
  check(List.filled_by(batch_size, _ => {
    cubic = Cubic { c0: 0, c1: draw(edit rng, 127), c2: draw(edit rng, 76), c3: draw(edit rng, 26) }
    count = 1 << 29
    Curve {
      cubic: planted(edit rng, cubic, count - 1 - rng.below(count / 8), 9),
      count,
      tolerance: 9,
    }
  }))
}

test "Euclid's algorithm finds the last fraction up to a slope" (slope: u64, small_order: u8) {
  order = Int(small_order) + 1
  (p, q, r) = fraction_below(slope, order)
  expect 1 <= q <= order and i128(p) << 64 <= i128(slope) * q and (p * r - 1) % q == 0
  for other in 1..=order { expect ((i128(slope) * other) >> 64) * q <= p * other }
}

test "it gives up past the limit" {
  parabola = Curve {
    cubic: Cubic { c0: 0, c1: 0, c2: 1 << 98, c3: 0 },
    count: 1 << 20,
    tolerance: 0,
  }

  expect near_steps([parabola], 1000) == [List.filled_by(32, i => i << 15)]
  expect near_steps([parabola], 31) fails TooMany {}
}
