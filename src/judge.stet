// The right result for an input, and what's said about a wrong one.
import ./cases { Query, Rounding }
import ./formats { Format, Ordinal }
import ./functions { Answer, Function }
import ./number_line { Point }
import ./results { Entry, Value }
import ./places { Position }

// How a routine should round, and the boundaries at which that changes.
pub table Mode | boundaries: Rounding {
  nearest      | :nearest
  down         | :directed
  up           | :directed
  zero         | :directed
}

pub data Judge { function: Function, format: Format, mode: Mode }

pub type Hardness = exact | tie | out_of_range | extra_bits(Int)
pub data Mistake { entry: Entry, right: Value, hardness: Hardness }

spec fn Mode.rounds_to(self, x: Point, float: Int) -> Bool {
  match self {
    :nearest => float == x.nearest()
    :down => float == x.down
    :up => float == x.up()
    :zero => float.abs() == min(x.down.abs(), x.up().abs()) and x.down <= float <= x.up()
  }
}

// An answer that's in range is at `x`.
spec fn Judge.is_right(self, input: Ordinal, value: Value, x: Point) -> Bool {
  :float(float) = value
    else return value is :nan and @function.answer(@format, input) is :undefined and input != 0

  match @function.answer(@format, input) {
    :finite(_) => @mode.rounds_to(x, float)
    :overflowing => float == @format.infinity() - Int(@mode is :down | :zero)
    :vanishing => float == Int(@mode is :up)
    :undefined => input == 0 and float == -@format.infinity()
  }
}

// The error is how far a result is above x, in units of which an ulp has x.ulp.
spec fn Mode.allows_error(self, x: Point, error: Int) -> Bool {
  error.abs() < x.ulp and match self {
    :nearest => 2 * error.abs() <= x.ulp
    :down => error <= 0
    :up => error >= 0
    :zero => if x.down < 0 { error >= 0 } else { error <= 0 }
  }
}

// Returns none if the result is right.
pub fn Judge.check(self, entry: Entry) -> Mistake? {
  // A result is called wrong exactly when it isn't right, and is then given the one that is.
  claim every x: Point {
    if @function.answer(@format, entry.input) is not :finite(_)
        or (@function.answer(@format, entry.input) is :finite(answer) and answer.describes(x)) {
      (result is none) == @is_right(entry.input, entry.value, x)
        and if result is some(mistake) {
          mistake.entry == entry and @is_right(entry.input, mistake.right, x)
        }
    }
  }

  // A result that passes is never an ulp or more from the answer, on the side that its mode
  // forbids, or more than half an ulp away if it should be the nearest.
  claim every x: Point {
    if result is none
        and @function.answer(@format, entry.input) is :finite(answer)
        and answer.describes(x) {
      entry.value is :float(float) and @mode.allows_error(x, (float - x.down) * x.ulp - x.above)
    }
  }

  // Nor does -0 pass, or nan for any input but a logarithm's negative one.
  claim if result is none {
    entry.value is not :negative_zero
      and if entry.value is :nan { @function.is_logarithm and entry.input < 0 }
  }

  answer = @function.answer(@format, entry.input)
  right = @right_result(entry.input, answer)
  if entry.value == right { none } else { Mistake { entry, right, hardness: @hardness(answer) } }
}

// Only an exponential overflows or vanishes, so such an answer is positive.
fn Judge.right_result(self, input: Ordinal, answer: Answer) -> Value {
  infinity = @format.infinity()
  match answer {
    :finite(position) => :float(@mode.round(position))
    :overflowing => :float(if @mode is :nearest | :up { infinity } else { infinity - 1 })
    :vanishing => :float(if @mode is :up { 1 } else { 0 })
    :undefined => if input == 0 { :float(-infinity) } else { :nan }
  }
}

fn Mode.round(self, answer: Position) -> Ordinal {
  match self {
    :nearest => answer.nearest()
    :down => answer.down()
    :up => answer.up()
    :zero => if answer.is_negative { answer.up() } else { answer.down() }
  }
}

fn Judge.hardness(self, answer: Answer) -> Hardness {
  :finite(position) = answer else return :out_of_range
  query = Query { function: @function, format: @format, rounding: @mode.boundaries, min_bits: 1 }
  kind = query.classify(position) else panic("every answer is within half an ulp of a boundary")
  match kind {
    :exact => :exact
    :tie => :tie
    :near(_, bits) => :extra_bits(bits)
  }
}

pub fn Mistake.line(self, format: Format) -> Text {
  off = if steps_between(@entry.value, @right) is some(steps) { "{steps}" } else { "-" }
  hardness = match @hardness {
    :exact => "exact"
    :tie => "tie"
    :out_of_range => "out-of-range"
    :extra_bits(bits) => "{bits}"
  }

  "wrong {format.hex(@entry.input)} {@entry.value.hex(format)} {@right.hex(format)} "
    + "{off} {hardness}\n"
}

// From one end of binary64 to the other is too far for an Int.
fn steps_between(a: Value, b: Value) -> i128? {
  (i128(try ordinal_of(a)) - try ordinal_of(b)).abs()
}

fn ordinal_of(value: Value) -> Ordinal? {
  match value {
    :float(ordinal) => ordinal
    :negative_zero => 0
    :nan => none
  }
}
