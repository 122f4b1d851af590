// Where an exact number lies among a format's floats, and so how it rounds and how narrowly.
import big { Integer, Nat }
import ./formats { Format, Ordinal }
import ./number_line { Point }
import ./wide { Wide, mantissa_bits }

part proofs/places

// A number's place on the line of floats. Every number between two with the same place has it too.
pub type Place =
  | vanishing    // not zero, but below a quarter of the smallest subnormal
  | overflowing  // at least the power of two that follows the largest float
  | among_floats(Position)

// The extra bits for a boundary are the least n for which it's at least 2^-n ulp away. They're none
// for a number that's exactly on it.
pub data Position {
  is_negative: Bool,
  // The ordinal of the magnitude, rounded down.
  truncated: Ordinal,
  // Which quarter of the way from there to the next float the magnitude is in, from 0 to 3.
  quarter: Int,
  bits_for_float: Int?,
  bits_for_midpoint: Int?,
}

pub spec fn Position.describes(self, x: Point) -> Bool {
  is_turned = @is_negative and not x.is_float()
  from_truncated = if is_turned { x.ulp - x.above } else { x.above }
  @truncated >= 0
    and x.down == (if @is_negative { -@truncated } else { @truncated }) - Int(is_turned)
    and @quarter
      == Int(4 * from_truncated >= x.ulp)
        + Int(2 * from_truncated >= x.ulp)
        + Int(4 * from_truncated >= 3 * x.ulp)
    and are_bits_for(@bits_for_float, x, x.from_float())
    and are_bits_for(@bits_for_midpoint, x, x.from_midpoint())
}

spec fn are_bits_for(bits: Int?, x: Point, distance: Int) -> Bool {
  if bits is some(n) { distance > 0 and x.needs(n, distance) } else { distance == 0 }
}

// The number magnitude * 2^exponent is less than 2^power. For a negative n, pow2(n) is 1.
spec fn is_below(magnitude: Int, exponent: Int, power: Int) -> Bool {
  magnitude * pow2(exponent - power) < pow2(power - exponent)
}

// This is the place of mantissa * 2^exponent.
pub spec fn Place.is_of(self, format: Format, mantissa: Int, exponent: Int) -> Bool {
  vanishes = mantissa != 0 and is_below(mantissa.abs(), exponent, format.min_ulp_exponent() - 2)
  overflows = not is_below(mantissa.abs(), exponent, format.max_exponent + 1)
  match self {
    :vanishing => vanishes
    :overflowing => overflows
    :among_floats(position) =>
      not vanishes and not overflows and position.is_of(format, mantissa, exponent)
  }
}

// It measures the number in the ulps of the float that the position says is next toward zero.
spec fn Position.is_of(self, format: Format, mantissa: Int, exponent: Int) -> Bool {
  float = format.decode(@truncated)
  unit = min(exponent, float.exponent - 2)
  ulps = mantissa.abs() * pow2(exponent - unit)
  @describes(
    Point.of(mantissa < 0, @truncated - float.significand, ulps, pow2(float.exponent - unit))
  )
}

// Returns the place of mantissa * 2^exponent.
pub fn place(format: Format, mantissa: Integer, exponent: Int) -> Place {
  claim result.is_of(format, mantissa.value(), exponent)

  if mantissa.is_zero() { return :among_floats(position(format, mantissa, 2, 0)) }

  length = mantissa.magnitude.bit_length()
  binade = length - 1 + exponent
  spec magnitude = mantissa.magnitude.value()
  proof same_power(length)
  proof binade_is_below(magnitude, length, exponent, format.max_exponent + 1)
  proof binade_is_below(magnitude, length, exponent, format.min_ulp_exponent() - 2)
  if binade > format.max_exponent { return :overflowing }
  if binade < format.min_ulp_exponent() - 2 { return :vanishing }

  ulp_exponent = max(binade - format.precision + 1, format.min_ulp_exponent())
  doublings = ulp_exponent - format.min_ulp_exponent()
  fraction_bits = max(ulp_exponent - exponent, 2)
  shift = fraction_bits - (ulp_exponent - exponent)
  ulps = mantissa.shl(shift)
  prove ulps.magnitude.value() == magnitude * pow2(shift), ulps.negative == (mantissa.value() < 0)
  proof whole_ulps_fit(format, magnitude, length, shift, fraction_bits, doublings)
  :among_floats(position(format, ulps, fraction_bits, doublings))
}

// `ulps` is in fixed point, and its ulp is the smallest subnormal times 2^doublings.
fn position(format: Format, ulps: Integer, fraction_bits: Size, doublings: Int) -> Position {
  spec first = doublings * format.binade_size()
  spec x = Point.of(ulps.negative, first, ulps.magnitude.value(), pow2(fraction_bits))
  require fraction_bits >= 2
  claim if doublings >= 0 { result.describes(x) }
  claim result.truncated == first + ulps.magnitude.value() / pow2(fraction_bits)

  proof { same_power(fraction_bits - 2) }

  proof quarters_of(ulps.magnitude.value(), fraction_bits)
  quarters =
    Int(ulps.magnitude.shr(fraction_bits - 2).to_u64() else panic("it has 55 bits at most"))
  quarter = quarters % 4
  fraction = ulps.magnitude.low_bits(fraction_bits).to_integer()
  half = Integer.from_int(1).shl(fraction_bits - 1)
  prove fraction.value() == ulps.magnitude.value() % pow2(fraction_bits), 2 * half.value() == x.ulp
  prove quarter
      == Int(4 * fraction.value() >= x.ulp)
        + Int(2 * fraction.value() >= x.ulp)
        + Int(4 * fraction.value() >= 3 * x.ulp) by {
    cases quarter
  }

  from_midpoint = fraction.sub(half)
  from_float = if quarter < 2 { fraction } else { from_midpoint.sub(half) }
  Position {
    is_negative: ulps.negative,
    truncated: doublings * format.binade_size() + quarters / 4,
    quarter,
    bits_for_float: extra_bits(from_float.magnitude, fraction_bits),
    bits_for_midpoint: extra_bits(from_midpoint.magnitude, fraction_bits),
  }
}

fn extra_bits(distance: Nat, fraction_bits: Size) -> Int? {
  claim every x: Point {
    if fraction_bits >= 1 and x.ulp == pow2(fraction_bits) and 2 * distance.value() <= x.ulp {
      are_bits_for(result, x, 2 * distance.value())
    }
  } by {
    same_power(distance.bit_length())
    if distance.value() > 0 {
      length_gives_bits(x, distance.value(), distance.bit_length(), fraction_bits)
    }
  }

  if distance.is_zero() { none } else { fraction_bits + 1 - distance.bit_length() }
}

// The number mantissa * 2^-more_bits, in the units of an estimate's mantissa.
pub spec data Refined { mantissa: Int, more_bits: Int } where more_bits >= 0

// The estimate's mantissa is off by at most 2^16, which is a relative 2^-110 or more.
pub spec fn Refined.is_near(self, estimate: Wide) -> Bool {
  @is_between(estimate.mantissa - (1 << 16), estimate.mantissa + (1 << 16))
}

spec fn Refined.is_between(self, low: Int, high: Int) -> Bool {
  low * pow2(@more_bits) <= @mantissa <= high * pow2(@more_bits)
}

// Returns the place of a number that's within a relative 2^-110 of the estimate, or none if that
// isn't enough to tell it.
pub fn place_of_estimate(format: Format, estimate: Wide) -> Place? {
  claim every truth: Refined {
    if result is some(found) and truth.is_near(estimate) {
      found.is_of(format, truth.mantissa, estimate.exponent - truth.more_bits)
    }
  }

  error = i128(1) << (mantissa_bits - 110)
  magnitude = estimate.mantissa.abs()
  if not (1 << (mantissa_bits - 1)) + error <= magnitude < (1 << mantissa_bits) - error {
    return none
  }

  binade = mantissa_bits - 1 + estimate.exponent
  prove every truth: Refined {
    if truth.is_near(estimate) { truth.has_binade(format, estimate) }
  } by {
    estimate_gives_binade(format, estimate, truth)
  }

  if binade > format.max_exponent { return :overflowing }
  if binade < format.min_ulp_exponent() - 2 { return :vanishing }

  ulp_exponent = max(binade - format.precision + 1, format.min_ulp_exponent())
  doublings = ulp_exponent - format.min_ulp_exponent()

  // From here on, the unit is 2^-64 ulp.
  shift = ulp_exponent - estimate.exponent - 64
  (ulps, margin) = (magnitude >> shift, Int(error >> shift) + 2)
  first = doublings * format.binade_size()
  found = try position_within(estimate.mantissa < 0, first, ulps, margin)
  prove every truth: Refined {
    if truth.is_near(estimate) {
      found.is_of(format, truth.mantissa, estimate.exponent - truth.more_bits)
    }
  } by {
    estimate_gives_position(format, estimate, truth, found, shift, doublings)
  }

  :among_floats(found)
}

// Returns the position that every magnitude within `margin` of `ulps` has, counting from the float
// `first`. Their unit is 2^-64 ulp.
inline fn position_within(is_negative: Bool, first: Int, ulps: i128, margin: Int) -> Position? {
  proved require first >= 0, ulps >= 0, 0 < margin <= 1 << 32
  claim if result is some(found) { found.holds_within(is_negative, first, ulps, margin) }

  // The distance is from the nearest float or midpoint.
  distance = (Int.wrap(ulps <<% 1) >> 1).abs()
  width = u64(distance + margin).bit_width()
  if distance <= margin or u64(distance - margin).bit_width() != width { return none }

  // The other kind of boundary is from a quarter to half of an ulp away.
  quarter = Int(u64.wrap(ulps) >> 62)
  found = Position {
    is_negative,
    truncated: first + Int(ulps >> 64),
    quarter,
    bits_for_float: if quarter is 1 | 2 { 2 } else { 65 - width },
    bits_for_midpoint: if quarter is 1 | 2 { 65 - width } else { 2 },
  }

  prove 1 <= width <= 62, 1 << (width - 1) <= distance - margin, distance + margin < 1 << width
  prove every number: Scaled {
    if number.is_within(ulps, margin) { found.describes(number.point(is_negative, first)) }
  } by {
    margin_gives_position(found, first, ulps, margin, distance, width, number)
  }

  found
}

pub fn Position.is_float(self) -> Bool { @bits_for_float is none }
pub fn Position.is_midpoint(self) -> Bool { @bits_for_midpoint is none }

// Rounds toward minus infinity.
pub fn Position.down(self) -> Ordinal {
  claim every x: Point {
    if @describes(x) { result == x.down }
  }

  if @is_negative { -@magnitude_rounded_up() } else { @truncated }
}

// Rounds toward plus infinity.
pub fn Position.up(self) -> Ordinal {
  claim every x: Point {
    if @describes(x) { result == x.up() }
  }

  if @is_negative { -@truncated } else { @magnitude_rounded_up() }
}

// Rounds to the nearest float, and a tie to the even one.
pub fn Position.nearest(self) -> Ordinal {
  claim every x: Point {
    if @describes(x) { result == x.nearest() }
  }

  rounds_away = if @is_midpoint() { @truncated % 2 == 1 } else { @quarter >= 2 }
  magnitude = @truncated + Int(rounds_away)
  if @is_negative { -magnitude } else { magnitude }
}

fn Position.magnitude_rounded_up(self) -> Ordinal { @truncated + Int(not @is_float()) }
