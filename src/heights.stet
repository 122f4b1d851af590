// The units that all the filters measure in.
//
// A *turn* is the distance from one boundary to the next. A *height* counts in units of 2^-64 turn,
// and wraps around, so that every boundary is at 0.

// One turn, as a height.
pub const turn = i128(1) << 64

// One unit of height, in turns.
pub const height_unit = F64(1).ldexp(-64)

pub type Radius = Int where 0 <= it <= 1 << 32
pub type Width = Int where 0 <= it

// The height at a step is value + slope * step.
pub data Line { value: Int, slope: Int }

// The steps from -radius to radius, and the heights from -width to width.
pub data Window { radius: Radius, width: Width }

// Drops whole turns, leaving the remainder that's nearest to zero.
pub spec fn wrapped(n: Int) -> Int { n - (1 << 64) * whole_turns(n) }
pub spec fn whole_turns(n: Int) -> Int { (n + (1 << 63)) >> 64 }

pub spec fn enters(line: Line, window: Window, step: Int) -> Bool {
  -window.radius <= step <= window.radius
    and -window.width <= wrapped(line.value + line.slope * step) <= window.width
}

pub spec fn stays_out(line: Line, window: Window) -> Bool {
  every step: Int { not enters(line, window, step) }
}

// This takes one comparison.
pub inline fn is_within(n: Int, limit: Width) -> Bool {
  claim result == (-limit <= n <= limit)

  u64.wrap(n +% limit) <= 2 * u64(limit)
}

pub proof fn product_bound(a: Int, b: Int, max_a: Int, max_b: Int) {
  claim if a.abs() <= max_a and b.abs() <= max_b { (a * b).abs() <= max_a * max_b }
}
