import random { Rng }
import ./ball { Ball }
import ./cases { Rounding }
import ./formats { Format, binary64, ordinal_of_one }
import ./functions { Function }
import ./span { Span }

// Returns the answer's height above a boundary, as the cubic's height measures it, rounded down.
fn true_height(query: Query, input: Ordinal, ulp_exponent: Int, boundary: i128) -> Int {
  float = query.format.decode(Int(boundary >> 1))
  below = Ball.exact(-float.significand, float.exponent - ulp_exponent)
  ulps = query.function.approximate(query.format.decode(input), 200).shifted(-ulp_exponent)
  above = ulps.add(below).add(Ball.exact(-Int(boundary & 1), -1))
  height = above.fixed(if query.rounding is :any { 65 } else { 64 })
  expect height.radius.to_int() is some(radius) and radius <= 2
  height.center.to_int() else panic("the cubic is near the wrong boundary")
}

// Returns the same without its whole turns, for a cubic that can't name its boundaries.
fn true_fraction(query: Query, input: Ordinal, ulp_exponent: Int) -> Int {
  ulps = query.function.approximate(query.format.decode(input), 200).shifted(-ulp_exponent)
  in_boundaries = match query.rounding {
    :any => ulps.shifted(1)
    :nearest => ulps.add(Ball.exact(-1, -1))
    :directed => ulps
  }

  center = in_boundaries.fixed(64).center
  low_word = Int.wrap(center.magnitude.low_limbs(1)[0])
  if center.negative { 0 -% low_word } else { low_word }
}

fn ulp_exponent_at(query: Query, input: Ordinal) -> Int? {
  :finite(answer) = query.answer(input) else return none
  if answer.is_float() { none } else { query.format.decode(answer.truncated).exponent }
}

// Returns the longest block around an input that's accepted, since that has the largest error.
fn longest_block(query: Query, input: Ordinal) -> (Approximation, Int)? {
  ulp_exponent = try ulp_exponent_at(query, input)
  for size_bits in reverse 1..=min(query.format.precision - 2, 32) {
    count = 1 << size_bits
    nearest_zero = input.abs() - input.abs() % count
    first = if input > 0 { nearest_zero } else { -nearest_zero - count + 1 }
    if ulp_exponent_at(query, first) == ulp_exponent
        and ulp_exponent_at(query, first + count - 1) == ulp_exponent
        and approximate(query, Block { first, count, ulp_exponent }) is some(block) {
      return (block, ulp_exponent)
    }
  }

  none
}

// Returns false if there's no block at this input.
fn check_block_at(query: Query, input: Ordinal, edit rng: Rng) -> Bool {
  (block, ulp_exponent) = longest_block(query, input) else return false

  // The error of Chebyshev's cubic peaks at the first five.
  (count, peak) = (block.curve.count, block.curve.count * 181 / 512)
  for step in [0, count / 2 - peak, count / 2, count / 2 + peak, count - 1, rng.below(count)] {
    (at, height) = (block.first + step, block.curve.cubic.height(step))
    expect (height -% true_fraction(query, at, ulp_exponent)).abs() <= block.error

    // No filter leaves a step that's farther from a boundary than this.
    if not heights.is_within(height, 3 << 61) { continue }
    boundary = block.nearest_boundary(step) else continue
    expect (height - true_height(query, at, ulp_exponent, boundary)).abs() <= block.error
    if block.near_miss(step) is some(miss) {
      :finite(position) = query.function.plain_answer(query.format, at) else panic("it's in range")
      expect Query { ..query, min_bits: 1 }.classify(position) is some(:near(kind, extra_bits))
        and miss == NearMiss.of(at, position, kind, extra_bits)
    }
  }

  true
}

test "the cubic is within its error bound of the true answers" (
  function: Function,
  format: Format,
  rounding: Rounding,
  seed: u64,
) {
  var rng = random.new(seed)
  one = ordinal_of_one(format)
  start = one - 8 * format.binade_size() + rng.below(11 * format.binade_size())
  sign = if function.is_logarithm or rng.below(2) == 0 { 1 } else { -1 }
  _ = check_block_at(Query { function, format, rounding, min_bits: 1000 }, sign * start, edit rng)
}

test "the error bound holds in every binade of inputs, from the tiniest to the hugest" {
  set_time_limit(120s)
  (function, format) = (each(Function.all), each(Format.binary32, Format.binary64))
  var rng = random.new(1), checked = 0
  for binade in 0..=2 * format.max_exponent {
    query = Query { function, format, rounding: Rounding.all[rng.below(3)], min_bits: 1000 }
    sign = if function.is_logarithm or rng.below(2) == 0 { 1 } else { -1 }
    input = sign * (binade * format.binade_size() + rng.below(format.binade_size()))
    checked += Int(check_block_at(query, input, edit rng))
  }

  // Half of an exponential's binades are out of range.
  expect checked > if function.is_logarithm { 2 * format.max_exponent } else { format.max_exponent }
}

// Returns the last input whose answer is below the float with this ordinal.
pub fn input_below(query: Query, answer: Ordinal) -> Ordinal {
  all = Span { first: 1 - query.format.infinity(), last: query.format.infinity() - 1 }
  all.prefix_while(input => match query.answer(input) {
    :finite(position) => position.down() < answer
    :undefined | :vanishing => true
    :overflowing => false
  }).last
}

test "the error bound holds where answers are subnormal, or about to overflow" {
  (function, format) = (each(Function.exp, :exp2, :exp10), each(Format.binary32, Format.binary64))
  query = Query { function, format, rounding: each(Rounding.all), min_bits: 1000 }
  var rng = random.new(1)
  for bits in 0..=format.precision {
    subnormal = input_below(query, 1 << bits) - 20 - rng.below(100)
    expect check_block_at(query, subnormal, edit rng)
  }

  for bits in 4..format.precision - 8 {
    expect check_block_at(query, input_below(query, format.infinity()) - (1 << bits), edit rng)
  }
}

// There the answer's ulp is tiny, or the inputs are few and far apart.
test "a logarithm's error bound holds near 1, and for subnormal inputs" {
  (function, format) = (each(Function.log, :log2, :log10), each(Format.binary32, Format.binary64))
  query = Query { function, format, rounding: each(Rounding.all), min_bits: 1000 }
  one = ordinal_of_one(format)
  var rng = random.new(1)
  for bits in 8..format.precision - 1 {
    offset = (1 << bits) + rng.below(1 << bits)
    expect check_block_at(query, one - offset, edit rng)
      and check_block_at(query, one + offset, edit rng)

    // The lowest inputs are too far apart for any cubic, and are evaluated one by one.
    expect check_block_at(query, offset, edit rng) or bits < 12
  }
}

test "a binary64 block of a billion inputs is followed to 32 bits" {
  first = binary64(1.5)
  block = Block { first, count: 1 << 30, ulp_exponent: -50 }
  query = Query { function: :exp, format: :binary64, rounding: :any, min_bits: 60 }
  expect approximate(query, block) is some(found)
    and found.curve.tolerance < 1 << 32
    and found.near_miss(0) is not none
}
