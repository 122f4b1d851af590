// What the tester is looking for, and whether one input is such a case.
import ./formats { Format, Ordinal }
import ./functions { Answer, Function }
import ./rounding { Position }

// Rounding to nearest changes at midpoints, and the directed roundings change at floats.
pub type Rounding = any | nearest | directed
pub type Boundary = midpoint | float
pub type MinBits = Int where it >= 1

pub data Query { function: Function, format: Format, rounding: Rounding, min_bits: MinBits }

pub type Kind = near(Boundary, extra_bits: Int) | exact | tie
pub data Case { input: Ordinal, answer: Position }

// The answer is between the float `down` and the next.
pub data NearMiss {
  input: Ordinal,
  down: Ordinal,
  rounds_up: Bool,
  extra_bits: Int,
  boundary: Boundary,
}

pub fn NearMiss.of(
  input: Ordinal,
  answer: Position,
  boundary: Boundary,
  extra_bits: Int,
) -> NearMiss {
  down = answer.down()
  NearMiss { input, down, rounds_up: answer.nearest() != down, extra_bits, boundary }
}

// Says how an answer is listed, or returns none if it isn't.
pub fn Query.classify(self, answer: Position) -> Kind? {
  claim (result is some(:exact)) == answer.is_float()
  claim if result is some(:near(_, extra_bits)) { extra_bits >= @min_bits }

  if answer.is_float() { return :exact }
  boundary: Boundary = match @rounding {
    :nearest => :midpoint
    :directed => :float
    :any => if answer.quarter is 1 | 2 { :midpoint } else { :float }
  }

  needed = if boundary is :float { answer.bits_for_float } else { answer.bits_for_midpoint }
  extra_bits = needed else return :tie
  if extra_bits >= @min_bits { :near(boundary, extra_bits) } else { none }
}

// Returns true if the function is so flat that a span's ends rule it out, as exp is near zero.
// With no float or midpoint between them, no answer is nearer to a boundary than both ends are.
pub fn Query.stays_clear(self, first: Answer, last: Answer) -> Bool {
  (:finite(low), :finite(high)) = (first, last) else return false
  low.down() == high.down()
    and low.nearest() == high.nearest()
    and @classify(low) is none
    and @classify(high) is none
}
