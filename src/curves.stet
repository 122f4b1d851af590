// What the filters search: a cubic, and how near to a whole number it has to be.
import ./heights { Width, height_unit }
import ./sieve { Cubic, StepCount, same_curve }

pub data Curve { cubic: Cubic, count: StepCount, tolerance: Width }

pub spec fn Curve.has_near(self, step: Int) -> Bool { sieve.is_near(@cubic, @tolerance, step) }

// These are steps from `start` up to `end`, in rising order and once each.
pub spec fn rise_within(steps: [Int], start: Int, end: Int) -> Bool {
  (every step in steps { start <= step < end })
    and (every i in 1..steps.size { steps[i - 1] < steps[i] })
}

pub spec fn Curve.are_near(self, steps: [Int]) -> Bool {
  every step in steps { 0 <= step < @count and @has_near(step) }
}

// The list has each of the curve's near steps from `start` up to `end`.
pub spec fn Curve.is_covered_by(self, steps: [Int], start: Int, end: Int) -> Bool {
  every step in start..end {
    if @has_near(step) { steps.has(step) }
  }
}

pub inline fn Curve.is_near(self, step: Int) -> Bool {
  claim result == @has_near(step)

  -@tolerance <= @cubic.height(step) <= @tolerance
}

// Leaves the steps from `start` up to `end` to the plain sieve.
pub fn Curve.near_steps_between(self, start: Int, end: Int, limit: Size) -> List<Int> {
  claim if succeeds {
    rise_within(result, start, end) and @is_covered_by(result, start, end)
  }

  claim if succeeds {
    every step in result { @has_near(step) }
  }

  local = @cubic.from(start)
  prove every t in 0..end - start {
    sieve.is_near(local, @tolerance, t) == @has_near(start + t)
  } by {
    same_curve(local, @cubic, start, t)
  }

  sieve.near_steps(local, end - start, @tolerance, limit).map(step => start + step)
}

// Returns n / 2^128, which is a cubic's coefficient in turns. The relative error is below 2^-52.
pub inline fn in_turns(n: i128) -> F64 {
  magnitude = if n < 0 { 0 -% n } else { n }
  sum = F64(u64.wrap(magnitude >> 64)) + F64(u64.wrap(magnitude)) * height_unit
  if n < 0 { -sum * height_unit } else { sum * height_unit }
}
