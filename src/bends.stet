// How far a curve strays from its tangents, and so how wide a window a tangent needs.
import ./cubics { Cubic, exact_slope, exact_value, height_of }
import ./curves { Curve }
import ./heights { Line, Radius, Width, Window, enters, product_bound, wrapped }

part proofs/bends

// At d steps from where a tangent touches, the cubic is from low * d^2 to high * d^2 above it.
pub data Bend { low: i128, high: i128 } where -(1 << 120) <= low <= 0, 0 <= high <= 1 << 120

// Returns none if the cubic bends too sharply for any line to follow it.
pub fn Bend.of(curve: Curve) -> Bend? {
  claim if result is some(bend) { is_bend_of(bend, curve) }

  // For a tangent at c, the factor is just c2 + c3 (3c + d), and 3c + d is from 0 to 3 * count.
  Curve { cubic, count, .. } = curve
  far_end = try cubic.c2.checked_add(try cubic.c3.checked_mul(3 * count))
  (low, high) = (min(min(cubic.c2, far_end), 0), max(max(cubic.c2, far_end), 0))
  if -(1 << 120) <= low and high <= 1 << 120 { Bend { low, high } } else { none }
}

// Raising a tangent by `lift` puts it in the middle of the band that holds the cubic.
pub data Fit { lift: i128, window: Window }

pub fn Bend.fit(self, radius: Radius, tolerance: Width) -> Fit {
  claim is_fit_for(result, self, tolerance), result.window.radius == radius

  (lowest, highest) = (@low * radius * radius, @high * radius * radius)
  lift = (lowest + highest) >> 1

  // The line has 64 bits, so its slope is off by under one unit a step. The other two units are for
  // the low bits of its value, of the band and of the height.
  Fit {
    lift,
    window: Window { radius, width: tolerance + Int((highest - lift) >> 64) + radius + 2 },
  }
}
