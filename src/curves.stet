// What the filters search: a cubic, and how near to a whole number it has to be.
import ./euclid { Width }
import ./sieve { Cubic, StepCount }

// One, in the units of a height.
pub const turn = F64(1).ldexp(64)
pub const height_unit = F64(1).ldexp(-64)

pub data Curve { cubic: Cubic, count: StepCount, tolerance: Width }

pub inline fn Curve.is_near(self, step: Int) -> Bool {
  -@tolerance <= @cubic.height(step) <= @tolerance
}

// Leaves the steps from `start` up to `end` to the plain sieve.
pub fn Curve.near_steps_between(self, start: Int, end: Int, limit: Size) -> List<Int> {
  var steps = sieve.near_steps(@cubic.from(start), end - start, @tolerance, limit)
  for edit step in steps { step += start }
  steps
}

// Returns a cubic's coefficient, with a relative error below 2^-52.
pub inline fn to_float(n: i128) -> F64 {
  magnitude = if n < 0 { 0 -% n } else { n }
  sum = F64(u64.wrap(magnitude >> 64)) + F64(u64.wrap(magnitude)) * height_unit
  if n < 0 { -sum * height_unit } else { sum * height_unit }
}
