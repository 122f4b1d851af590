import big { Integer }

fn exact(n: Wide) -> Ball {
  Ball { ..Ball.exact(0, n.exponent), center: Integer.from_i128(n.mantissa) }
}

// Expects a relative error below 2^-bits.
pub fn expect_close(found: Wide, truth: Ball, bits: Size) {
  expect found.mantissa == 0 or 1 << 125 <= found.mantissa.abs() <= 1 << 126
  difference = exact(found).add(truth.mul(Ball.exact(-1)))
  size = truth.fixed(-difference.exponent).max_magnitude()
  expect difference.max_magnitude().shl(bits).compare(size) <= 0
}

test "a number is kept exactly" (n: i128, shift: u8) {
  short = n >> (1 + Int(shift) % 127)
  expect_close(
    Wide.of(short, 5),
    Ball { ..Ball.exact(0, 5), center: Integer.from_i128(short) },
    999,
  )
}

test "a product is within its bound" (a: i128, b: i128) {
  (x, y) = (Wide.of(a >> 1, 3), Wide.of(b >> 1, -70))
  expect_close(x.mul(y), exact(x).mul(exact(y)), 120)
}

test "a reciprocal is within its bound" (draw: u64) {
  n = max(Int(draw >> 1), 1)
  expect_close(Wide.reciprocal(n), Ball.exact(1).div(Ball.exact(n), 200), 124)
}

test "fixed point rounds down, and drops what's too high" {
  expect Wide.of(-5, -1).fixed(0) == -3 and Wide.of(5, -1).fixed(2) == 10
  expect Wide.of(-5, -900).fixed(0) == -1 and Wide.of(5, -900).fixed(0) == 0
  expect Wide.of(5, -2).fixed(128) == 1 << 126 and Wide.of(5, 900).fixed(0) == 0
}

test "a float is kept exactly" (x: F64) {
  if x.is_finite() and x.abs() >= F64.smallest_normal() { expect Wide.of_float(x).to_float() == x }
}
