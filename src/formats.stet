// Binary floating-point formats.
//
// A float is named by its *ordinal*, which is how many floats it lies above zero, or minus how many
// it lies below. So a range of inputs is a range of integers. The two zeros share the ordinal 0.

pub type Ordinal = Int where -0x7ff0_0000_0000_0000 <= it <= 0x7ff0_0000_0000_0000

// The precision counts the leading bit.
pub table Format | precision: Int | max_exponent: Int {
  binary16       | 11             | 15
  bfloat16       | 8              | 127
  binary32       | 24             | 127
  binary64       | 53             | 1023
}

// The number significand * 2^exponent.
pub data Float { significand: Int, exponent: Int }

// Returns the same number with an odd significand, or zero with an exponent of 0.
pub fn Float.reduced(self) -> Float {
  if @significand == 0 { return Float { significand: 0, exponent: 0 } }
  zeros = @significand.trailing_zeros()
  Float { significand: @significand >> zeros, exponent: @exponent + zeros }
}

// Returns none unless the number is whole and fits.
pub fn Float.to_int(self) -> Int? {
  odd = @reduced()
  if 0 <= odd.exponent < 63 { odd.significand.checked_mul(1 << odd.exponent) } else { none }
}

// Returns the exponent of the smallest subnormal.
pub fn Format.min_ulp_exponent(self) -> Int { 2 - @max_exponent - @precision }

// Returns how many floats there are from one power of two up to the next.
pub fn Format.binade_size(self) -> Int { 1 << (@precision - 1) }

pub fn Format.infinity(self) -> Ordinal { (2 * @max_exponent + 1) * @binade_size() }

// Returns the last float that has this one's sign and binade.
pub fn Format.end_of_binade(self, ordinal: Ordinal) -> Ordinal {
  low_bits = @binade_size() - 1
  if ordinal >= 0 { ordinal | low_bits } else { min(-(-ordinal & ~low_bits), -1) }
}

// From one of these floats to the next, only the significand changes, and it goes up by one.
pub spec fn Format.is_evenly_spaced(self, first: Ordinal, last: Ordinal) -> Bool {
  every ordinal in first..last + 1 {
    @decode(ordinal).exponent == @decode(first).exponent
      and @decode(ordinal).significand == @decode(first).significand + (ordinal - first)
  }
}

pub proof fn binade_is_evenly_spaced(format: Format, first: Ordinal, last: Ordinal) {
  require first <= last <= format.end_of_binade(first)
  claim format.is_evenly_spaced(first, last)
}

// Returns a finite float's value. Its exponent is that of the gap to the next float away from zero.
pub fn Format.decode(self, ordinal: Ordinal) -> Float {
  // The subnormals are spaced like the lowest binade.
  doublings = max(ordinal.abs() / @binade_size() - 1, 0)
  Float {
    significand: ordinal.sign() * (ordinal.abs() - doublings * @binade_size()),
    exponent: @min_ulp_exponent() + doublings,
  }
}

// Writes a float exactly, in C's hexadecimal notation. A subnormal also gets a leading 1.
pub fn Format.hex(self, ordinal: Ordinal) -> Text {
  if ordinal == 0 { return "0x0p+0" }
  sign = if ordinal < 0 { "-" } else { "" }
  if ordinal.abs() == @infinity() { return "{sign}inf" }

  float = @decode(ordinal.abs())
  fraction_bits = u64(float.significand).bit_width() - 1
  digit_count = (@precision - 1).ceil_div(4)
  fraction = (float.significand - (1 << fraction_bits)) << (4 * digit_count - fraction_bits)
  exponent = float.exponent + fraction_bits
  "{sign}0x1.{fraction.hex(digit_count)}p{if exponent < 0 { "" } else { "+" }}{exponent}"
}
