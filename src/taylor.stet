// Approximates a function over a span by a cubic, with a bound on the error.
import ./ball { Ball }
import ./cases { Query }
import ./euclid { Width }
import ./formats { Float }
import ./functions { Function, first_bits }
import ./sieve { Cubic, StepCount }

// Evenly spaced inputs, whose answers all have one ulp. Each next input's significand is one more.
pub data Block {
  first_input: Float,
  count: StepCount,
  first_answer: Ball,
  last_answer: Ball,
  ulp_exponent: Int,
}

// The cubic is a whole number at each boundary, and its height is within the tolerance for every
// input that the query would list as a near miss or a tie.
pub data Approximation { cubic: Cubic, tolerance: Width }

// A block is worth cutting if the cubic's error would let through more inputs than this.
const max_false_survivors = 4

// Returns none if the cubic wouldn't rule out enough inputs.
pub fn approximate(query: Query, block: Block) -> Approximation? {
  // The cubic's unit is the distance from one boundary to the next.
  boundaries_per_ulp_bits = if query.rounding is :any { 1 } else { 0 }
  scale = boundaries_per_ulp_bits - block.ulp_exponent
  var terms = taylor_terms(query.function, block.first_input, block.first_answer, scale)
  if query.rounding is :nearest { terms[0] = terms[0].add(Ball.exact(1, -1)) }

  // The fourth derivative is monotonic, so Lagrange's remainder is largest at one of the ends.
  last_step = block.count - 1
  last_input = Float { ..block.first_input, significand: block.first_input.significand + last_step }
  last_terms = taylor_terms(query.function, last_input, block.last_answer, scale)
  steps = Ball.exact(last_step).mul(Ball.exact(last_step))
  remainders =
    [terms[4], last_terms[4]].map(term => { term.mul(steps).mul(steps).fixed(128).max_magnitude() })

  coefficients = terms[..4].map(term => term.fixed(128))
  var error = coefficients[3].radius
  for k in reverse 0..3 { error = error.mul_int(last_step).add(coefficients[k].radius) }
  error = error.add(remainders[if remainders[0].compare(remainders[1]) > 0 { 0 } else { 1 }])

  // From here on, the unit is 2^-64. The error and the height each lose under one.
  height_error = try error.shr(64).add_int(2).to_int()
  if 2 * i128(height_error) * block.count > i128(max_false_survivors) << 64 { return none }

  // An answer that needs n extra bits is less than 2^(1 - n) ulp from a boundary.
  threshold_bits = max(65 - query.min_bits + boundaries_per_ulp_bits, 0)
  if threshold_bits > 62 { return none }
  Approximation {
    cubic: Cubic {
      c0: fraction(coefficients[0]),
      c1: fraction(coefficients[1]),
      c2: fraction(coefficients[2]),
      c3: fraction(coefficients[3]),
    },
    tolerance: try height_error.checked_add(1 << threshold_bits),
  }
}

// Returns the coefficients of t^0 to t^4 in 2^scale f(x + t h), where h is 2^x.exponent.
fn taylor_terms(function: Function, x: Float, answer: Ball, scale: Int) -> List<Ball> {
  ln_base = function.base.ln(first_bits)
  var terms: List<Ball> = [answer.shifted(scale)]
  if function.is_logarithm {
    // ln(x + t h) = ln x + r t - (r t)^2 / 2 + ..., where r is h / x.
    minus_ratio = Ball.exact(-1).div(Ball.exact(x.significand), first_bits)
    var power = Ball.exact(-1, scale).div(ln_base, first_bits)
    for k in 1..=4 {
      power = power.mul(minus_ratio)
      terms.push(power.div(Ball.exact(k), first_bits))
    }
  } else {
    rate = ln_base.shifted(x.exponent)
    for k in 1..=4 {
      terms.push(terms[k - 1].mul(rate).div(Ball.exact(k), first_bits))
    }
  }

  terms
}

// Drops the whole part of a number that has 128 bits after the point.
fn fraction(coefficient: Ball) -> i128 {
  limbs = coefficient.center.magnitude.low_limbs(2)
  magnitude = (i128(limbs[1]) <<% 64) | limbs[0]
  if coefficient.center.negative { 0 -% magnitude } else { magnitude }
}
