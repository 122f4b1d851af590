import random
import ./ball { Ball }
import ./cases { Rounding }
import ./formats { Format }
import ./functions { Function }

// Returns the answer's distance above the nearest of the rounding's boundaries, as the cubic's
// height measures it, rounded down.
fn true_height(answer: Ball, ulp_exponent: Int, rounding: Rounding) -> Int {
  ulps = answer.shifted(-ulp_exponent)
  in_boundaries = match rounding {
    :any => ulps.shifted(1)
    :nearest => ulps.add(Ball.exact(-1, -1))
    :directed => ulps
  }

  center = in_boundaries.fixed(64).center
  low_word = Int.wrap(center.magnitude.low_limbs(1)[0])
  if center.negative { 0 -% low_word } else { low_word }
}

test "the cubic is within its error bound of the true answers" (
  function: Function,
  format: Format,
  rounding: Rounding,
  seed: u64,
) {
  var rng = random.new(seed)
  one = format.max_exponent * format.binade_size()
  start = one - 8 * format.binade_size() + rng.below(11 * format.binade_size())
  sign = if function.is_logarithm or rng.below(2) == 0 { 1 } else { -1 }

  // The longest block that's accepted has the largest error.
  for size_bits in reverse 1..=min(format.precision - 2, 32) {
    count = 1 << size_bits
    first = if sign > 0 { start - start % count } else { -start + start % count - count + 1 }
    :finite(first_at) = function.answer(format, first) else return
    :finite(last_at) = function.answer(format, first + count - 1) else return
    ulp_exponent = format.decode(first_at.truncated).exponent
    if ulp_exponent != format.decode(last_at.truncated).exponent { continue }

    block = Block { first, count, ulp_exponent }

    query = Query { function, format, rounding, min_bits: 1000 }
    found = approximate(query, block) else continue
    for step in [0, count - 1, rng.below(count)] {
      answer = function.approximate(format.decode(first + step), 200)
      difference = found.curve.cubic.height(step) -% true_height(answer, ulp_exponent, rounding)
      expect difference.abs() <= found.curve.tolerance
      if found.curve.cubic.height(step).abs() <= 1 << 62 and found.near_miss(step) is some(miss) {
        :finite(position) = function.plain_answer(format, first + step) else panic("it's in range")
        expect Query { ..query, min_bits: 1 }.classify(position)
            is some(:near(boundary, extra_bits))
          and miss == NearMiss.of(first + step, position, boundary, extra_bits)
      }
    }

    return
  }
}

test "a binary64 block of a billion inputs is followed to 32 bits" {
  first = Int(F64(1.5).bits())
  block = Block { first, count: 1 << 30, ulp_exponent: -50 }
  query = Query { function: :exp, format: :binary64, rounding: :any, min_bits: 60 }
  expect approximate(query, block) is some(found)
    and found.curve.tolerance < 1 << 32
    and found.near_miss(0) is not none
}
