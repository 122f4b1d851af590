// Why a number's bits give its place.
part of rounding

proof fn same_power(n: Int) {
  claim big.power(2, n) == pow2(n)
  decreases max(n, 0)

  if n > 0 { same_power(n - 1) }
}

// A distance of this many bits, in units of 2^-fraction_bits ulp.
proof fn length_gives_bits(x: Point, distance: Int, length: Int, fraction_bits: Int) {
  require fraction_bits >= 1, x.ulp == pow2(fraction_bits), 2 * distance <= x.ulp
  require length >= 1, pow2(length - 1) <= distance < pow2(length)
  claim x.needs(fraction_bits + 1 - length, 2 * distance)

  if length > fraction_bits { pow2_grows(fraction_bits, length - 1) }
  spec bits = fraction_bits + 1 - length
  pow2_of_sum(length - 1, bits)
  prove pow2(length - 1) * pow2(bits) <= distance * pow2(bits) < 2 * pow2(length - 1) * pow2(bits)
}

proof fn quarters_of(magnitude: Int, fraction_bits: Int) {
  spec ulp = pow2(fraction_bits)
  spec quarter = pow2(fraction_bits - 2)
  spec quarters = magnitude / quarter

  require magnitude >= 0, fraction_bits >= 2

  claim ulp == 4 * quarter, pow2(fraction_bits - 1) == 2 * quarter, magnitude / ulp == quarters / 4
  claim quarters % 4 * quarter <= magnitude % ulp < (quarters % 4 + 1) * quarter

  prove ulp == 4 * quarter
  spec rest = quarters % 4 * quarter + magnitude % quarter
  prove magnitude == quarters / 4 * ulp + rest
  prove 0 <= rest < ulp by { cases quarters % 4 }
  prove magnitude / ulp == quarters / 4
}

// A number of this many bits is below a power of two just when its binade is.
proof fn binade_is_below(magnitude: Int, length: Int, exponent: Int, power: Int) {
  require length >= 1, pow2(length - 1) <= magnitude < pow2(length)
  claim is_below(magnitude, exponent, power) == (length - 1 + exponent < power)

  if power > exponent {
    if length <= power - exponent {
      pow2_grows(length, power - exponent)
    } else {
      pow2_grows(power - exponent, length - 1)
    }
  }
}

// A number has no more whole ulps than a significand can hold, and only a subnormal has few.
proof fn whole_ulps_fit(
  format: Format,
  magnitude: Int,
  length: Int,
  up: Int,
  down: Int,
  doublings: Int,
) {
  spec whole = magnitude * pow2(up) / pow2(down)
  spec bits = format.precision - 1

  require length >= 1, pow2(length - 1) <= magnitude < pow2(length), up >= 0, down >= 0
  require length - 1 + up <= bits + down, doublings == 0 or length - 1 + up == bits + down

  claim 0 <= whole < 2 * format.binade_size(), doublings == 0 or whole >= format.binade_size()

  pow2_is_shift(bits)
  pow2_of_sum(length - 1, up)
  pow2_of_sum(bits, down)
  pow2_grows(length - 1 + up, bits + down)
  prove pow2(length - 1) * pow2(up) <= magnitude * pow2(up) < 2 * pow2(length - 1) * pow2(up)
  prove magnitude * pow2(up) < 2 * pow2(bits) * pow2(down)
}

proof fn ordinal_decodes(format: Format, doublings: Int, whole: Int) {
  spec ordinal = doublings * format.binade_size() + whole

  require 0 <= doublings < 2 * format.max_exponent, 0 <= whole < 2 * format.binade_size()
  require whole >= format.binade_size() or doublings == 0

  claim 0 <= ordinal < format.infinity()
      and format.decode(ordinal).significand == whole
      and format.decode(ordinal).exponent == format.min_ulp_exponent() + doublings by {
    cases format
  }
}
