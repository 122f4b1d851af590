// What the tester is looking for, and whether one input is such a case.
import ./formats { Format, Ordinal }
import ./functions { Answer, Function }
import ./number_line { Point, nearer_needs_more, needs_just_so_many }
import ./places { Position }

part proofs/cases

// Rounding to nearest changes at midpoints, and the directed roundings change at floats.
pub type Rounding = any | nearest | directed
pub type Boundary = midpoint | float
pub type MinBits = Int where it >= 1

pub data Query { function: Function, format: Format, rounding: Rounding, min_bits: MinBits }

pub fn Query.answer(self, input: Ordinal) -> Answer { @function.answer(@format, input) }

pub type Kind = near(Boundary, extra_bits: Int) | exact | tie
pub data Case { input: Ordinal, answer: Position }

pub spec fn Rounding.changes_at(self, boundary: Boundary) -> Bool {
  match self {
    :any => true
    :nearest => boundary is :midpoint
    :directed => boundary is :float
  }
}

pub spec fn Boundary.distance(self, x: Point) -> Int {
  if self is :float { x.from_float() } else { x.from_midpoint() }
}

pub spec fn Query.is_tie(self, x: Point) -> Bool {
  x.is_midpoint() and @rounding.changes_at(:midpoint)
}

// The number is within the threshold of a boundary that counts, or is on one.
pub spec fn Query.is_hard(self, x: Point) -> Bool {
  (@rounding.changes_at(:float) and x.needs_at_least(@min_bits, x.from_float()))
    or (@rounding.changes_at(:midpoint) and x.needs_at_least(@min_bits, x.from_midpoint()))
}

pub spec fn Query.is_near_miss(self, x: Point) -> Bool {
  @is_hard(x) and not x.is_float() and not @is_tie(x)
}

// This is the nearest of the boundaries that count, and the number needs just these bits for it.
pub spec fn Rounding.is_missed_by(self, x: Point, boundary: Boundary, extra_bits: Int) -> Bool {
  @changes_at(boundary)
    and (self is not :any or boundary.distance(x) <= min(x.from_float(), x.from_midpoint()))
    and x.needs(extra_bits, boundary.distance(x))
}

// The answer is between the float `down` and the next.
pub data NearMiss {
  input: Ordinal,
  down: Ordinal,
  rounds_up: Bool,
  extra_bits: Int,
  boundary: Boundary,
}

// Each column of the line is right for this answer.
pub spec fn NearMiss.describes(self, rounding: Rounding, x: Point) -> Bool {
  (@down, @down + Int(@rounds_up), @down + 1) == (x.down, x.nearest(), x.up())
    and rounding.is_missed_by(x, @boundary, @extra_bits)
}

pub fn NearMiss.of(
  input: Ordinal,
  answer: Position,
  boundary: Boundary,
  extra_bits: Int,
) -> NearMiss {
  claim result.input == input
  claim every x: Point {
    every mode: Rounding {
      if answer.describes(x) and not x.is_float() and mode.is_missed_by(x, boundary, extra_bits) {
        result.describes(mode, x)
      }
    }
  }

  down = answer.down()
  NearMiss { input, down, rounds_up: answer.nearest() != down, extra_bits, boundary }
}

// Says how an answer is listed, or returns none if it isn't.
pub fn Query.classify(self, answer: Position) -> Kind? {
  claim (result is some(:exact)) == answer.is_float()
  claim if result is some(:near(_, extra_bits)) { extra_bits >= @min_bits }

  // An answer is listed just when it should be, in the right section and with the right bits.
  claim every x: Point {
    if answer.describes(x) {
      (result is some(:exact)) == x.is_float()
        and (result is some(:tie)) == @is_tie(x)
        and (result is some(:near(_, _))) == @is_near_miss(x)
        and if result is some(:near(boundary, bits)) { @rounding.is_missed_by(x, boundary, bits) }
    }
  } by {
    if answer.describes(x) { threshold_is_exact(answer, x, @min_bits) }
  }

  if answer.is_float() { return :exact }
  boundary: Boundary = match @rounding {
    :nearest => :midpoint
    :directed => :float
    :any => if answer.quarter is 1 | 2 { :midpoint } else { :float }
  }

  needed = if boundary is :float { answer.bits_for_float } else { answer.bits_for_midpoint }
  extra_bits = needed else return :tie
  if extra_bits >= @min_bits { :near(boundary, extra_bits) } else { none }
}

pub inline fn Query.lists(self, miss: NearMiss) -> Bool {
  claim every x: Point {
    if miss.describes(@rounding, x) { result == @is_near_miss(x) }
  } by {
    needs_just_so_many(x, miss.boundary.distance(x), miss.extra_bits, @min_bits)
  }

  miss.extra_bits >= @min_bits
}

pub spec fn Query.lists_nothing_between(self, low: Position, high: Position) -> Bool {
  opaque
  every a: Point {
    every b: Point {
      every x: Point {
        if low.describes(a) and high.describes(b) and a.is_at_most(x) and x.is_at_most(b) {
          not x.is_float() and not @is_hard(x)
        }
      }
    }
  }
}

// Returns true if the function is so flat that a span's ends rule it out, as exp is near zero.
// With no float or midpoint between them, no answer is nearer to a boundary than both ends are.
pub fn Query.stays_clear(self, first: Answer, last: Answer) -> Bool {
  claim if result {
    first is :finite(low) and last is :finite(high) and @lists_nothing_between(low, high)
  }

  (:finite(low), :finite(high)) = (first, last) else return false
  is_clear = low.down() == high.down()
    and low.nearest() == high.nearest()
    and @classify(low) is none
    and @classify(high) is none
  prove every a: Point {
    every b: Point {
      every x: Point {
        if is_clear
            and low.describes(a)
            and high.describes(b)
            and a.is_at_most(x)
            and x.is_at_most(b) {
          not x.is_float() and not @is_hard(x)
        }
      }
    }
  } by {
    ends_are_hardest(self, a, x, b)
  }

  is_clear
}
