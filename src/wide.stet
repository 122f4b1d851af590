// Two-word arithmetic, for work that's done too often for a Ball's lists of limbs.
import ./ball { Ball }

// The number mantissa * 2^exponent. The mantissa is zero, or has a magnitude from 2^125 to 2^126.
pub data Wide { mantissa: i128, exponent: Int }

pub const mantissa_bits = 126
const top_bit = mantissa_bits - 1

// Returns n * 2^exponent exactly, for an n of up to 126 bits.
pub inline fn Wide.of(n: i128, exponent: Int) -> Wide {
  magnitude = if n < 0 { ~n } else { n }
  high = u64.wrap(magnitude >> 64)
  bits = if high != 0 { 64 + high.bit_width() } else { u64.wrap(magnitude).bit_width() }
  Wide { mantissa: n << (mantissa_bits - bits), exponent: exponent - (mantissa_bits - bits) }
}

// An F64 stores this many bits after its leading 1, and above them its exponent plus the bias.
const fraction_bits = 52
const exponent_bias = 1023

// Returns a finite float exactly, or zero if it's subnormal.
pub inline fn Wide.of_float(x: F64) -> Wide {
  biased_exponent = Int((x.bits() >> fraction_bits) & 0x7ff)
  if biased_exponent == 0 { return Wide { mantissa: 0, exponent: 0 } }
  significand = (x.bits() & ((1 << fraction_bits) - 1)) | (1 << fraction_bits)

  // The leading 1 moves up to the mantissa's top bit.
  magnitude = i128(significand) << (top_bit - fraction_bits)
  Wide {
    mantissa: if x < 0.0 { -magnitude } else { magnitude },
    exponent: biased_exponent - exponent_bias - top_bit,
  }
}

// Keeps a ball's leading bits.
pub fn Wide.of_ball(ball: Ball) -> Wide {
  bits = mantissa_bits - ball.center.magnitude.bit_length() - ball.exponent
  Wide.of(fixed_point(ball, bits), -bits)
}

// Returns a ball's center with this many bits after the point.
pub fn fixed_point(ball: Ball, bits: Int) -> i128 {
  ball.fixed(bits).center.to_i128() else panic("the caller leaves room for the whole part")
}

// Returns 1 / n, with a relative error below 2^-124.
pub fn Wide.reciprocal(n: Int) -> Wide {
  require n > 0

  zeros = u64(n).leading_zeros()
  divisor = u64(n) << zeros

  // This divides 2^power, which takes three words, a word at a time. The divisor is at least 2^63,
  // so the quotient is at most 2^top_bit, and fits in a mantissa.
  power = 63 + top_bit
  (high, remainder) = (u64(1) << (power - 128)).div_wide(0, divisor)
  (low, _) = remainder.div_wide(0, divisor)
  Wide.of((i128(high) << 64) | low, zeros - power)
}

// The relative error is below 2^-120.
pub inline fn Wide.mul(self, other: Wide) -> Wide {
  Wide.of(high_product(@mantissa, other.mantissa), @exponent + other.exponent + 128)
}

pub inline fn Wide.negated(self) -> Wide { Wide { mantissa: -@mantissa, exponent: @exponent } }

// Multiplies by 2^n.
pub inline fn Wide.shifted(self, n: Int) -> Wide {
  Wide { mantissa: @mantissa, exponent: @exponent + n }
}

// Rounds down to this many bits after the point, and keeps the last 128.
pub inline fn Wide.fixed(self, bits: Int) -> i128 {
  shift = @exponent + bits
  if shift >= 128 { return 0 }
  if shift >= 0 { @mantissa <<% shift } else { @mantissa >> min(-shift, 127) }
}

pub inline fn Wide.to_float(self) -> F64 { times_two_to(F64(Int(@mantissa >> 64)), @exponent + 64) }

// This is `ldexp`, without a call in the usual case.
pub inline fn times_two_to(x: F64, n: Int) -> F64 {
  if -1022 <= n <= 1023 {
    x * F64.from_bits(u64(n + exponent_bias) << fraction_bits)
  } else {
    x.ldexp(n)
  }
}

// Returns a * b / 2^128, which is low by less than 3.
pub inline fn high_product(a: i128, b: i128) -> i128 {
  (a_high, b_high) = (Int(a >> 64), Int(b >> 64))
  i128(a_high) * b_high + high_word(a_high, u64.wrap(b)) + high_word(b_high, u64.wrap(a))
}

// Returns a * b / 2^64, rounded down. Read as a u64, a negative a is too high by 2^64.
inline fn high_word(a: Int, b: u64) -> Int {
  Int.wrap(u64.wrap(a).mul_high(b) -% (b & u64.wrap(a >> 63)))
}
