// Cubics in fixed point, whose values are exact but for whole turns.
import ./heights { height_unit, wrapped }

part proofs/cubics

// c0 + c1 t + c2 t^2 + c3 t^3, in fractions of 2^128. Whole numbers are dropped by wrapping around.
pub data Cubic { c0: i128, c1: i128, c2: i128, c3: i128 }

pub spec fn exact_value(cubic: Cubic, t: Int) -> Int {
  cubic.c0 + cubic.c1 * t + cubic.c2 * t * t + cubic.c3 * t * t * t
}

// The distance above the nearest whole number, in fractions of 2^64.
pub spec fn height_of(value: Int) -> Int { wrapped(value >> 64) }

pub fn Cubic.height(self, step: Int) -> Int {
  claim result == height_of(exact_value(self, step))

  top_half(@at(step))
}

// Returns the same curve with its steps counted from `start`.
pub fn Cubic.from(self, start: Int) -> Cubic {
  claim is_counted_from(result, self, start)

  proof congruent_multiple(3 *% @c3, 3 * @c3, start)
  Cubic { c0: @at(start), c1: @slope_at(start), c2: horner_step(@c2, start, 3 *% @c3), c3: @c3 }
}

pub inline fn top_half(value: i128) -> Int {
  claim result == height_of(value)

  Int(value >> 64)
}

pub fn Cubic.at(self, step: Int) -> i128 {
  claim is_congruent(result, exact_value(self, step))

  linear = horner_step(@c2, step, @c3)
  quadratic = horner_step(@c1, step, linear)
  horner_step(@c0, step, quadratic)
}

pub fn Cubic.slope_at(self, step: Int) -> i128 {
  claim is_congruent(result, exact_slope(self, step))

  spec inner = 2 * @c2 + step * (3 * @c3)
  linear = horner_step(2 *% @c2, step, 3 *% @c3)
  proof congruent_multiple(3 *% @c3, 3 * @c3, step)
  proof congruent_multiple(linear, inner, step)
  prove exact_slope(self, step) == @c1 + step * inner
  horner_step(@c1, step, linear)
}

inline fn horner_step(coefficient: i128, step: Int, rest: i128) -> i128 {
  claim is_congruent(result, coefficient + step * rest)

  coefficient +% i128(step) *% rest
}

// Returns n / 2^128, which is a cubic's coefficient in turns. The relative error is below 2^-52.
pub inline fn in_turns(n: i128) -> F64 {
  magnitude = if n < 0 { 0 -% n } else { n }
  sum = F64(u64.wrap(magnitude >> 64)) + F64(u64.wrap(magnitude)) * height_unit
  if n < 0 { -sum * height_unit } else { sum * height_unit }
}
