// Why a number's bits give its place.
part of places

proof fn same_power(n: Int) {
  claim big.power(2, n) == pow2(n)
  decreases max(n, 0)

  if n > 0 { same_power(n - 1) }
}

// A distance of this many bits, in units of 2^-fraction_bits ulp.
proof fn length_gives_bits(x: Point, distance: Int, length: Int, fraction_bits: Int) {
  require fraction_bits >= 1, x.ulp == pow2(fraction_bits), 2 * distance <= x.ulp
  require length >= 1, pow2(length - 1) <= distance < pow2(length)
  claim x.needs(fraction_bits + 1 - length, 2 * distance)

  if length > fraction_bits { pow2_grows(fraction_bits, length - 1) }
  spec bits = fraction_bits + 1 - length
  pow2_of_sum(length - 1, bits)
}

proof fn quarters_of(magnitude: Int, fraction_bits: Int) {
  spec ulp = pow2(fraction_bits)
  spec quarter = pow2(fraction_bits - 2)
  spec quarters = magnitude / quarter

  require magnitude >= 0, fraction_bits >= 2

  claim ulp == 4 * quarter, pow2(fraction_bits - 1) == 2 * quarter, magnitude / ulp == quarters / 4
  claim quarters % 4 * quarter <= magnitude % ulp < (quarters % 4 + 1) * quarter
}

// A number of this many bits is below a power of two just when its binade is.
proof fn binade_is_below(magnitude: Int, length: Int, exponent: Int, power: Int) {
  require length >= 1, pow2(length - 1) <= magnitude < pow2(length)
  claim is_below(magnitude, exponent, power) == (length - 1 + exponent < power)

  if power > exponent {
    if length <= power - exponent {
      pow2_grows(length, power - exponent)
    } else {
      pow2_grows(power - exponent, length - 1)
    }
  }
}

// A number has no more whole ulps than a significand can hold, and only a subnormal has few.
proof fn whole_ulps_fit(
  format: Format,
  magnitude: Int,
  length: Int,
  up: Int,
  down: Int,
  doublings: Int,
) {
  spec whole = magnitude * pow2(up) / pow2(down)
  spec bits = format.precision - 1

  require length >= 1, pow2(length - 1) <= magnitude < pow2(length), up >= 0, down >= 0
  require length - 1 + up <= bits + down, doublings == 0 or length - 1 + up == bits + down

  claim 0 <= whole < 2 * format.binade_size(), doublings == 0 or whole >= format.binade_size()

  pow2_of_sum(length - 1, up)
  pow2_of_sum(bits, down)
  pow2_grows(length - 1 + up, bits + down)
}

proof fn ordinal_decodes(format: Format, doublings: Int, whole: Int) {
  spec ordinal = doublings * format.binade_size() + whole

  require 0 <= doublings < 2 * format.max_exponent, 0 <= whole < 2 * format.binade_size()
  require whole >= format.binade_size() or doublings == 0

  claim 0 <= ordinal < format.infinity()
    and format.decode(ordinal).significand == whole
    and format.decode(ordinal).exponent == format.min_ulp_exponent() + doublings
}

// A magnitude of `count / unit` times 2^-64 ulp.
spec data Scaled { count: Int, unit: Int } where count >= 0, unit > 0

spec fn Scaled.is_within(self, ulps: Int, margin: Int) -> Bool {
  (ulps - margin) * @unit <= @count <= (ulps + margin) * @unit
}

spec fn Scaled.point(self, is_negative: Bool, first: Int) -> Point {
  Point.of(is_negative, first, @count, @unit * (1 << 64))
}

spec fn Position.holds_within(self, is_negative: Bool, first: Int, ulps: Int, margin: Int) -> Bool {
  @is_negative == is_negative and every number: Scaled {
    if number.is_within(ulps, margin) { @describes(number.point(is_negative, first)) }
  }
}

proof fn margin_gives_position(
  found: Position,
  first: Int,
  ulps: Int,
  margin: Int,
  distance: Int,
  width: Int,
  number: Scaled,
) {
  spec low = ulps.floor_mod(1 << 64)
  spec is_mid = found.quarter is 1 | 2

  require first >= 0, ulps >= 0, margin >= 0, number.is_within(ulps, margin), 1 <= width <= 62
  require found.truncated == first + (ulps >> 64), found.quarter == low >> 62
  require distance == (low - ((found.quarter + 1) / 2) * (1 << 63)).abs()
  require 1 << (width - 1) <= distance - margin, distance + margin < 1 << width
  require found.bits_for_float == if is_mid { 2 } else { 65 - width }
  require found.bits_for_midpoint == if is_mid { 65 - width } else { 2 }

  claim found.describes(number.point(found.is_negative, first))

  spec unit = number.unit
  spec ulp = unit * (1 << 64)
  spec part = number.count - (ulps >> 64) * ulp
  spec x = number.point(found.is_negative, first)
  spec least = pow2(width - 1)
  pow2_is_shift(width - 1)
  prove (low - margin) * unit <= part <= (low + margin) * unit
  prove least * unit <= (distance - margin) * unit, (distance + margin) * unit < 2 * least * unit
  prove 2 * least * unit <= (1 << 62) * unit, least * unit > 0
  spec off = if found.quarter == 0 {
    part
  } else if found.quarter == 1 {
    ulp / 2 - part
  } else if found.quarter == 2 {
    part - ulp / 2
  } else {
    ulp - part
  }

  prove (distance - margin) * unit <= off <= (distance + margin) * unit
  prove number.count / ulp == ulps >> 64
  pow2_of_sum(width - 1, 65 - width)
  prove least * unit * pow2(65 - width)
    <= off * pow2(65 - width)
    < 2 * least * unit * pow2(65 - width)
  prove x.needs(65 - width, 2 * off), x.needs(2, ulp - 2 * off)
}

spec fn Refined.has_binade(self, format: Format, estimate: Wide) -> Bool {
  (magnitude, exponent) = (@mantissa.abs(), estimate.exponent - @more_bits)
  binade = mantissa_bits - 1 + estimate.exponent
  (@mantissa < 0) == (estimate.mantissa < 0)
    and pow2(mantissa_bits - 1 + @more_bits) <= magnitude < pow2(mantissa_bits + @more_bits)
    and is_below(magnitude, exponent, format.max_exponent + 1) == (binade <= format.max_exponent)
    and is_below(magnitude, exponent, format.min_ulp_exponent() - 2)
      == (binade < format.min_ulp_exponent() - 2)
}

proof fn magnitudes_are_near(truth: Refined, mantissa: Int) {
  spec scale = pow2(truth.more_bits)

  require truth.is_between(mantissa - (1 << 16), mantissa + (1 << 16)), mantissa.abs() > 1 << 16

  claim (truth.mantissa < 0) == (mantissa < 0)
  claim (mantissa.abs() - (1 << 16)) * scale
    <= truth.mantissa.abs()
    <= (mantissa.abs() + (1 << 16)) * scale
}

proof fn estimate_gives_binade(format: Format, estimate: Wide, truth: Refined) {
  require truth.is_near(estimate),
    (1 << 125) + (1 << 16) <= estimate.mantissa.abs() < (1 << 126) - (1 << 16)
  claim truth.has_binade(format, estimate)

  spec scale = pow2(truth.more_bits)
  spec magnitude = truth.mantissa.abs()
  pow2_of_sum(125, truth.more_bits)
  prove ((1 << 125) + (1 << 16)) * scale
    <= estimate.mantissa.abs() * scale
    < ((1 << 126) - (1 << 16)) * scale
  spec exponent = estimate.exponent - truth.more_bits
  binade_is_below(magnitude, 126 + truth.more_bits, exponent, format.max_exponent + 1)
  binade_is_below(magnitude, 126 + truth.more_bits, exponent, format.min_ulp_exponent() - 2)
}

proof fn estimate_gives_position(
  format: Format,
  estimate: Wide,
  truth: Refined,
  found: Position,
  shift: Int,
  doublings: Int,
) {
  spec magnitude = estimate.mantissa.abs()
  spec first = doublings * format.binade_size()

  require truth.is_near(estimate),
    truth.has_binade(format, estimate),
    0 <= shift < 64,
    magnitude > 1 << 16
  require 0 <= doublings < 2 * format.max_exponent,
    estimate.exponent + shift + 64 == format.min_ulp_exponent() + doublings
  require 62 - shift <= format.precision, doublings == 0 or 62 - shift == format.precision
  require found.holds_within(
    estimate.mantissa < 0,
    first,
    magnitude >> shift,
    ((1 << 16) >> shift) + 2,
  )

  claim found.is_of(format, truth.mantissa, estimate.exponent - truth.more_bits)

  spec scale = pow2(truth.more_bits)
  spec number = Scaled { count: truth.mantissa.abs(), unit: pow2(shift) * scale }
  spec ulps = magnitude >> shift
  spec margin = ((1 << 16) >> shift) + 2
  spec fraction_bits = shift + 64 + truth.more_bits
  pow2_is_shift(shift)
  pow2_of_sum(shift, truth.more_bits)
  pow2_of_sum(64, shift + truth.more_bits)
  prove (ulps - margin) * pow2(shift) <= magnitude - (1 << 16)
      and magnitude + (1 << 16) <= (ulps + margin) * pow2(shift) by {
    cases shift
  }

  magnitudes_are_near(truth, estimate.mantissa)
  prove found.describes(number.point(truth.mantissa < 0, first))
  prove pow2(fraction_bits) == number.unit * (1 << 64)
  whole_ulps_fit(format, number.count, 126 + truth.more_bits, 0, fraction_bits, doublings)
  spec whole = number.count / pow2(fraction_bits)
  ordinal_decodes(format, doublings, whole)
  prove found.is_negative == (truth.mantissa < 0), found.truncated == first + whole
}
