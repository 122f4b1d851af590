// The exponential and the natural logarithm to any precision, by series in fixed point.
//
// In the error bounds, a *unit* is 2^-bits.
import big { Integer, Nat }
import ./ball { Ball }
import ./formats { Float }

// This is enough for all but the tiniest few binary64 inputs of exp, such as 2^-1074.
const stored_bits = 2304
const stored_ln_2 = compute_ln_2(stored_bits)
const stored_ln_10 = compute_ln_10(stored_bits)

// A constant gets this many more bits, since it's multiplied by a float's exponent.
const guard_bits = 16

pub fn ln_2(bits: Size) -> Ball {
  if bits < stored_bits { stored_ln_2.fixed(bits) } else { compute_ln_2(bits) }
}

pub fn ln_10(bits: Size) -> Ball {
  if bits < stored_bits { stored_ln_10.fixed(bits) } else { compute_ln_10(bits) }
}

fn compute_ln_2(bits: Size) -> Ball { ln_of_ratio(2, 1, bits) }

fn compute_ln_10(bits: Size) -> Ball {
  compute_ln_2(bits).mul(Ball.exact(3)).add(ln_of_ratio(10, 8, bits))
}

// Returns e^x with a relative error of a few hundred units, for an x of up to a few thousand.
pub fn exp(x: Ball, bits: Size) -> Ball {
  // e^x = 2^k e^(x - k ln 2) for any k, so a rough quotient will do.
  rough_ln_2 = 0xb172_17f8
  rough_x = x.fixed(32).center.to_int() else panic("the caller handles a huge x")
  k = (rough_x + rough_ln_2 / 2).floor_div(rough_ln_2)
  reduced = x.add(ln_2(bits + guard_bits).mul(Ball.exact(-k)))
  exp_near_zero(reduced.fixed(bits), bits).shifted(k)
}

// Sums 1 + x + x^2 / 2! + ... for an x of at most 1/2.
fn exp_near_zero(x: Ball, bits: Size) -> Ball {
  require x.exponent == -bits, x.max_magnitude().magnitude.bit_length() < bits

  var term = Integer.from_int(1).shl(bits), sum = Integer.from_int(0), count = 0
  while not term.is_zero() {
    sum = sum.add(term)
    count += 1
    magnitude = quotient(term.magnitude.mul(x.center.magnitude).shr(bits), count)
    term = Integer.from_sign_and_magnitude(term.negative != x.center.negative, magnitude)
  }

  // A term has at most half the error of the one before, and one unit more, so it has under 2. The
  // terms that are left out start below 2 and halve, and e^x has a slope below 2.
  Ball { center: sum, radius: x.radius.mul_int(2).add_int(2 * count + 4), exponent: -bits }
}

// Returns ln x with an error of a few hundred units.
pub fn ln(x: Float, bits: Size) -> Ball {
  require x.significand > 0

  // Dividing by the nearer power of two leaves a ratio from 2/3 to 4/3.
  k = u64(x.significand + x.significand / 2).bit_width() - 1
  whole_part = ln_2(bits + guard_bits).mul(Ball.exact(k + x.exponent))
  ln_of_ratio(x.significand, 1 << k, bits).add(whole_part.fixed(bits))
}

// Sums ln(a / b) = 2 (s + s^3 / 3 + s^5 / 5 + ...), where s = (a - b) / (a + b) is at most 1/3.
fn ln_of_ratio(a: Int, b: Int, bits: Size) -> Ball {
  require 0 < a <= 2 * b, b <= 2 * a

  var power = quotient(Nat.from_u64(u64((a - b).abs())).shl(bits), a + b)
  square = power.mul(power).shr(bits)
  var sum = Nat.zero(), count = 0
  while not power.is_zero() {
    sum = sum.add(quotient(power, 2 * count + 1))
    power = power.mul(square).shr(bits)
    count += 1
  }

  // The square is low by under 2 units. So a power has a ninth of the error of the one before, and
  // 5/3 more, which is under 2, and so is a term's. The terms that are left out total under 3.
  Ball {
    center: Integer.from_sign_and_magnitude(a < b, sum),
    radius: Integer.from_int(2 * count + 3),
    exponent: 1 - bits,
  }
}

fn quotient(n: Nat, divisor: Int) -> Nat {
  (n.div_rem(Nat.from_u64(u64(divisor))) else panic("the divisor is positive")).quotient
}
