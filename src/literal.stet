// Reads a number exactly, from decimal or from C's hexadecimal notation. It's used for the ends of
// a range, and for every input and result in a log.
import big { Integer, Nat }
import system
import ./formats { Format, Ordinal }
import ./places

// The floats on each side of a number, which are equal if it's a float. One may be infinite.
pub data Bracket { down: Ordinal, up: Ordinal }

// Every format's floats are between 2^-far_exponent and 2^far_exponent, with room to spare.
const far_exponent = 1200

// Reads a number such as -1.5, 3e-8 or 0x1.8p+1.
pub fn parse(format: Format, text: Str) -> Bracket? {
  lower = text.lower_ascii()
  if lower.strip_prefix("-") is some(unsigned) {
    magnitude = try parse_unsigned(format, unsigned)
    return Bracket { down: -magnitude.up, up: -magnitude.down }
  }

  parse_unsigned(format, lower.trim_prefix("+"))
}

fn parse_unsigned(format: Format, text: Str) -> Bracket? {
  if text.strip_prefix("0x") is some(hex) {
    (digits, exponent) = try parse_scientific(hex, radix: 16, mark: 'p', exponent_per_digit: 4)
    return bracket(format, digits, exponent)
  }

  (digits, exponent) = try parse_scientific(text, radix: 10, mark: 'e', exponent_per_digit: 1)
  scale = Nat.from_u64(10).pow(exponent.abs())
  if exponent >= 0 { return bracket(format, digits.mul(scale), 0) }

  // The quotient is longer than any significand, so one more bit can stand for its remainder.
  shift = scale.bit_length() + 64
  division = digits.shl(shift).div_rem(scale) else panic("a power of ten isn't zero")
  sticky_bit = Nat.from_u64(if division.remainder.is_zero() { 0 } else { 1 })
  bracket(format, division.quotient.shl(1).add(sticky_bit), -shift - 1)
}

// Returns the digits as an integer, and the exponent that goes with them.
fn parse_scientific(text: Str, radix: Int, mark: u8, exponent_per_digit: Int) -> (Nat, Int)? {
  require 2 <= radix <= 16, mark < 128

  (number, exponent_text) = text.cut(mark)
  (whole, after_point) = number.cut('.')
  fraction = after_point else ""
  digits = try Nat.parse_radix("{whole}{fraction}", radix, system.no_limit)
  written = try (exponent_text else "0").to_int()

  // Beyond this, the digits can't bring the number back into range, so its bracket stays the same.
  reach = far_exponent + number.size * exponent_per_digit
  (digits, written.clamp(-reach, reach) - fraction.size * exponent_per_digit)
}

fn bracket(format: Format, mantissa: Nat, exponent: Int) -> Bracket {
  match places.place(format, mantissa.to_integer(), exponent) {
    :vanishing => Bracket { down: 0, up: 1 }
    :overflowing => Bracket { down: format.infinity() - 1, up: format.infinity() }
    :among_floats(position) => Bracket { down: position.down(), up: position.up() }
  }
}
