// What README.md's words mean for an exact number. Claims compare the code with this, so it shares
// nothing with the code, and is never compiled.

// A number that's above / ulp of the way from the float whose ordinal is `down` to the next one.
pub spec data Point { down: Int, above: Int, ulp: Int } where 0 <= above < ulp

// The number whose magnitude is `magnitude / ulp` floats beyond the one with the ordinal `first`.
pub spec fn Point.of(is_negative: Bool, first: Int, magnitude: Int, ulp: Int) -> Point {
  require magnitude >= 0, ulp > 0

  (whole, part) = (first + magnitude / ulp, magnitude % ulp)
  if not is_negative { return Point { down: whole, above: part, ulp } }
  if part == 0 {
    Point { down: -whole, above: 0, ulp }
  } else {
    Point { down: -whole - 1, above: ulp - part, ulp }
  }
}

pub spec fn Point.is_float(self) -> Bool { @above == 0 }
pub spec fn Point.is_midpoint(self) -> Bool { 2 * @above == @ulp }

pub spec fn Point.up(self) -> Int {
  if @is_float() { @down } else { @down + 1 }
}

// A tie goes to the even float.
pub spec fn Point.nearest(self) -> Int {
  rounds_up = if @is_midpoint() { @down % 2 != 0 } else { 2 * @above > @ulp }
  if rounds_up { @down + 1 } else { @down }
}

// Distances are in units of which an ulp has 2 * ulp, so that a midpoint is at a whole number.
pub spec fn Point.from_float(self) -> Int { 2 * min(@above, @ulp - @above) }
pub spec fn Point.from_midpoint(self) -> Int { (2 * @above - @ulp).abs() }

// The distance is less than 2^(1 - bits) ulp.
pub spec fn Point.needs_at_least(self, bits: Int, distance: Int) -> Bool {
  distance * pow2(bits) < 4 * @ulp
}

// The distance is at least 2^-bits ulp, but less than twice that.
pub spec fn Point.needs(self, bits: Int, distance: Int) -> Bool {
  bits >= 1 and 2 * @ulp <= distance * pow2(bits) < 4 * @ulp
}

// The two have the same denominator, and the first is no higher.
pub spec fn Point.is_at_most(self, other: Point) -> Bool {
  @ulp == other.ulp and (@down < other.down or (@down == other.down and @above <= other.above))
}

pub proof fn needs_just_so_many(x: Point, distance: Int, bits: Int, min_bits: Int) {
  require x.needs(bits, distance), min_bits >= 1
  claim x.needs_at_least(min_bits, distance) == (bits >= min_bits)

  if bits >= min_bits { pow2_grows(min_bits, bits) }
}

pub proof fn nearer_needs_more(x: Point, near: Int, far: Int, bits: Int) {
  claim if near <= far and x.needs_at_least(bits, far) { x.needs_at_least(bits, near) }
}
