// Multiword arithmetic that keeps track of its own error.
import big { Integer }

// Stands for a real number that's within radius * 2^exponent of center * 2^exponent. Each operation
// returns a ball that holds its true result, whichever numbers its operands stand for.
pub data Ball { center: Integer, radius: Integer, exponent: Int } where not radius.negative

pub fn Ball.exact(n: Int, exponent: Int = 0) -> Ball {
  Ball { center: Integer.from_int(n), radius: Integer.from_int(0), exponent }
}

// The ends of the ball, in units of 2^exponent.
pub fn Ball.low(self) -> Integer { @center.sub(@radius) }
pub fn Ball.high(self) -> Integer { @center.add(@radius) }

// Returns a bound on the number's magnitude, in units of 2^exponent.
pub fn Ball.max_magnitude(self) -> Integer { @center.abs().add(@radius) }

pub fn Ball.has_known_sign(self) -> Bool {
  @radius.is_zero() or @center.magnitude.compare(@radius.magnitude) > 0
}

// Multiplies by 2^n.
pub fn Ball.shifted(take self, n: Int) -> Ball {
  Ball { exponent: @exponent + n, center: take @center, radius: take @radius }
}

// Returns the same number in fixed point, with this many bits after the point.
pub fn Ball.fixed(self, bits: Int) -> Ball {
  shift = @exponent + bits
  if shift >= 0 {
    return Ball { center: @center.shl(shift), radius: @radius.shl(shift), exponent: -bits }
  }

  // The center and the radius each lose less than one unit.
  Ball { center: @center.shr(-shift), radius: @radius.shr(-shift).add_int(2), exponent: -bits }
}

pub fn Ball.add(self, other: Ball) -> Ball {
  exponent = min(@exponent, other.exponent)
  (a, b) = (@fixed(-exponent), other.fixed(-exponent))
  Ball { center: a.center.add(b.center), radius: a.radius.add(b.radius), exponent }
}

pub fn Ball.mul(self, other: Ball) -> Ball {
  Ball {
    center: @center.mul(other.center),
    radius: @max_magnitude().mul(other.radius).add(@radius.mul(other.center.abs())),
    exponent: @exponent + other.exponent,
  }
}

// Divides by a positive number. If both are exact, the quotient has about this many correct bits.
pub fn Ball.div(self, divisor: Ball, bits: Size) -> Ball {
  require divisor.low().sign() > 0

  // |a / b - A / B| = |(a - A) - (A / B) (b - B)| / b, for centers A and B.
  shift = max(bits + divisor.center.magnitude.bit_length() - @center.magnitude.bit_length(), 0)
  center = floor_div(@center.shl(shift), divisor.center)
  spread = @radius.shl(shift).add(center.abs().add_int(1).mul(divisor.radius))
  Ball {
    center,
    radius: floor_div(spread, divisor.low()).add_int(2),
    exponent: @exponent - divisor.exponent - shift,
  }
}

fn floor_div(n: Integer, divisor: Integer) -> Integer {
  (n.div_rem_floor(divisor) else panic("the divisor is positive")).quotient
}
