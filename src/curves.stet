// What the filters search: a cubic, and how near to a whole number it has to be.
import ./cubics { Cubic, exact_value, height_of }
import ./heights { Width }

pub const max_steps = 1 << 32
pub type StepCount = Int where 1 <= it <= max_steps

pub data Curve { cubic: Cubic, count: StepCount, tolerance: Width }

// A filter found more steps than the caller allowed.
pub data TooMany {}

pub spec fn Curve.has_near(self, step: Int) -> Bool {
  -@tolerance <= height_of(exact_value(@cubic, step)) <= @tolerance
}

// These are steps from `start` up to `end`, in rising order and once each.
pub spec fn rise_within(steps: [Int], start: Int, end: Int) -> Bool {
  (every step in steps { start <= step < end })
    and (every i in 1..steps.size { steps[i - 1] < steps[i] })
}

pub spec fn Curve.are_near(self, steps: [Int]) -> Bool {
  every step in steps { 0 <= step < @count and @has_near(step) }
}

// The list has each of the curve's near steps from `start` up to `end`.
pub spec fn Curve.is_covered_by(self, steps: [Int], start: Int, end: Int) -> Bool {
  every step in start..end {
    if @has_near(step) { steps.has(step) }
  }
}

pub inline fn Curve.is_near(self, step: Int) -> Bool {
  claim result == @has_near(step)

  -@tolerance <= @cubic.height(step) <= @tolerance
}
