// The exponential and the natural logarithm in two words, by a table and a short series.
//
// Each has a relative error below 2^-111. The tables come from the series of any precision.
import ./ball { Ball }
import ./formats { Float }
import ./series
import ./wide { Wide, fixed_point, high_product, times_two_to }

// The tables' entries have this many bits after the point, and are computed with more.
const point = 125
const table_bits = 256

// Each table cuts a binade into this many parts.
const parts = 128

// A positive constant in three words: (high + low / 2^64) / 2^point.
pub data Rate { high: i128, low: u64 }

pub fn Rate.of(ball: Ball) -> Rate {
  Rate {
    high: fixed_point(ball, point),
    low: ball.fixed(point + 64).center.magnitude.low_limbs(1)[0],
  }
}

// Returns the product's first 128 bits after the point, for an x below 2^60.
inline fn Rate.fraction_of_product(self, x: Float) -> i128 {
  // The whole product is upper * 2^128 + middle * 2^64 + lowest.
  lowest = i128(x.significand) * @low
  middle = i128(x.significand) * u64.wrap(@high) + (lowest >> 64)
  upper = i128(x.significand) * Int(@high >> 64) + (middle >> 64)
  shift = point + 64 - 128 - x.exponent
  if shift >= 128 { return upper >> min(shift - 128, 127) }
  if shift >= 64 {
    return (upper <<% (128 - shift)) | (u64.wrap(middle) >> (shift - 64))
  }

  (((upper <<% 64) | u64.wrap(middle)) <<% (64 - shift)) | (u64.wrap(lowest) >> shift)
}

const ln_2 = Rate.of(series.ln_2(table_bits))

// 2^(j / parts)
const powers: List<i128> = List.filled_by(parts, j => {
  fixed_point(series.exp(series.ln_2(table_bits).mul(Ball.exact(j, -7)), table_bits), point)
})

// 1 / k!
const exp_terms: List<i128> = inverse_factorials(12)

fn inverse_factorials(count: Size) -> List<i128> {
  var terms: List<i128> = [1 << point]
  for k in 1..count { terms.push(terms[k - 1] / k) }
  terms
}

// Returns e^(rate x), for an x below 2^11 in magnitude.
pub fn exp(rate: Rate, x: Float) -> Wide {
  // e^y = 2^(k / parts) e^(y - k ln 2 / parts) for any k, so a rough quotient will do.
  parts_per_unit = F64(Int(rate.high >> 64)) / F64(Int(ln_2.high >> 64)) * F64(parts)
  rough_x = times_two_to(F64(x.significand), x.exponent)
  k = (rough_x * parts_per_unit).round_half_even().to_int() else panic("x is below 2^11")

  // The whole parts cancel, since what's left is below 2^-8.5. So the first term that's left out of
  // the series is below 2^-130.
  rest =
    rate.fraction_of_product(x) -% ln_2.fraction_of_product(Float { significand: k, exponent: -7 })
  power = Wide.of(powers[k.floor_mod(parts)], k.floor_div(parts) - point)
  power.mul(Wide.of(horner(exp_terms, rest), -point))
}

// About 2^16 / (1 + j / parts), and exactly that at both ends.
const inverses: List<Int> = List.filled_by(parts + 1, j => (parts << 16) / (parts + j))

// ln(2^16 / inverses[j])
const logarithms: List<i128> = List.filled_by(parts, j => {
  -fixed_point(series.ln(Float { significand: inverses[j], exponent: -16 }, table_bits), point)
})

// The terms of ln(1 + r) / r.
const ln_terms: List<i128> =
  List.filled_by(15, k => (i128(1) << point) / (if k % 2 == 0 { k + 1 } else { -k - 1 }))

// Returns ln x, for a significand of up to 53 bits.
pub fn ln(x: Float) -> Wide {
  require 0 < x.significand < 1 << 53

  // x = 2^binade (2^16 / inverses[j]) (1 + r) exactly, where r is at most about 2^-8. So the first
  // term that's left out of the series is about 2^-124 of its sum.
  spare_bits = 53 - u64(x.significand).bit_width()
  significand = x.significand << spare_bits
  nearest_part = (significand - (1 << 52) + (1 << 44)) >> 45
  r = (i128(significand) * inverses[nearest_part] - (1 << 68)) << 60
  binade = x.exponent - spare_bits + 52 + nearest_part / parts
  j = nearest_part % parts

  ratio = horner(ln_terms, r)
  if binade == 0 and j == 0 { return Wide.of(r, -128).mul(Wide.of(ratio, -point)) }

  // This is off by under 5 units. The answer is now at least 2^-9.01, or 0.68 if bits are dropped.
  within_binade = logarithms[j] + high_product(ratio, r)
  dropped = if binade is -1 | 0 { 0 } else { 10 }
  Wide.of(binade * (ln_2.high >> dropped) + (within_binade >> dropped), dropped - point)
}

// Sums a series at an x of about 2^-8 at most, which has 128 bits after the point. The sum is off
// by under 5 units.
inline fn horner(terms: [i128], x: i128) -> i128 {
  // The later terms need only one word. They're off by under 2^-59, and are multiplied by x^9.
  var tail = 0
  for term in reverse terms[9..] {
    tail = Int(term >> 64) + Int((i128(tail) * Int(x >> 64)) >> 64)
  }

  var sum = i128(tail) << 64
  for term in reverse terms[..9] { sum = term + high_product(sum, x) }
  sum
}
