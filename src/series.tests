// Returns a number's first 256 bits after the point, if the ball determines them.
fn hex_digits(ball: Ball) -> Text? {
  (low, high) = (ball.low().shr(-ball.exponent - 256), ball.high().shr(-ball.exponent - 256))
  if low == high { low.abs().to_radix(16) } else { none }
}

fn float(significand: Int, exponent: Int) -> Float { Float { significand, exponent } }

// These digits are from mpmath.
test "known values, to 256 bits" {
  expect hex_digits(exp(Ball.exact(1), 300))
    == "2b7e151628aed2a6abf7158809cf4f3c762e7160f38b4da56a784d9045190cfef"
  expect hex_digits(ln_2(each(300, 3000)))
    == "b17217f7d1cf79abc9e3b39803f2f6af40f343267298b62d8a0d175b8baafa2b"
  expect hex_digits(ln_10(each(300, 3000)))
    == "24d763776aaa2b05ba95b58ae0b4c28a38a3fb3e76977e43a0f187a0807c0b5ca"
  expect hex_digits(exp(Ball.exact(-700), 300).shifted(1010))
    == "114f2b0fb9307f0abcb0d2b3ef3cd8eca635a51aaf6598bc3a49e01b5f3727e3d"
  expect hex_digits(ln(float(3, -1074), 300).mul(Ball.exact(-1)))
    == "2e75769e603683bc93e592de66b8c136e88be7b74730ccbbd1ced540f25a20456a5"
}

fn is_inside(inner: Ball, outer: Ball) -> Bool {
  widened = outer.fixed(-inner.exponent)
  widened.low().compare(inner.low()) <= 0 and inner.high().compare(widened.high()) <= 0
}

test "an exponential's error bound holds a far more precise one" (n: Int, shift: u8, extra: u8) {
  x = Ball.exact(n, -51 - Int(shift) % 64)
  bits = 32 + Int(extra)
  expect is_inside(exp(x, bits + 128), exp(x, bits))
}

test "a logarithm's error bound holds a far more precise one" (n: u64, exponent: i8, extra: u8) {
  x = float(Int(n >> 11) + 1, 8 * Int(exponent))
  bits = 32 + Int(extra)
  expect is_inside(ln(x, bits + 128), ln(x, bits))
}

test "the exponential undoes the logarithm" (n: u64, exponent: i8) {
  x = float(Int(n >> 11) + 1, 8 * Int(exponent))
  found = exp(ln(x, 128), 128)
  expect is_inside(Ball.exact(x.significand, x.exponent).fixed(-found.exponent), found)
  expect found.center.magnitude.bit_length() - found.radius.magnitude.bit_length() > 116
}
