// The right result for an input, and what's said about a wrong one.
import ./cases { Query, Rounding }
import ./formats { Format, Ordinal }
import ./functions { Answer, Function }
import ./results { Entry, Value }
import ./rounding { Position }

// How a routine should round, and the boundaries at which that changes.
pub table Mode | boundaries: Rounding {
  nearest      | :nearest
  down         | :directed
  up           | :directed
  zero         | :directed
}

pub data Judge { function: Function, format: Format, mode: Mode }

pub type Hardness = exact | tie | out_of_range | extra_bits(Int)
pub data Mistake { entry: Entry, right: Value, hardness: Hardness }

// Returns none if the result is right.
pub fn Judge.check(self, entry: Entry) -> Mistake? {
  answer = @function.answer(@format, entry.input)
  right = @right_result(entry.input, answer)
  if entry.value == right { none } else { Mistake { entry, right, hardness: @hardness(answer) } }
}

// Only an exponential overflows or vanishes, so such an answer is positive.
fn Judge.right_result(self, input: Ordinal, answer: Answer) -> Value {
  infinity = @format.infinity()
  match answer {
    :finite(position) => :float(@mode.round(position))
    :overflowing => :float(if @mode is :nearest | :up { infinity } else { infinity - 1 })
    :vanishing => :float(if @mode is :up { 1 } else { 0 })
    :undefined => if input == 0 { :float(-infinity) } else { :nan }
  }
}

fn Mode.round(self, answer: Position) -> Ordinal {
  match self {
    :nearest => answer.nearest()
    :down => answer.down()
    :up => answer.up()
    :zero => if answer.is_negative { answer.up() } else { answer.down() }
  }
}

fn Judge.hardness(self, answer: Answer) -> Hardness {
  :finite(position) = answer else return :out_of_range
  query = Query { function: @function, format: @format, rounding: @mode.boundaries, min_bits: 1 }
  kind = query.classify(position) else panic("every answer is within half an ulp of a boundary")
  match kind {
    :exact => :exact
    :tie => :tie
    :near(_, bits) => :extra_bits(bits)
  }
}

pub fn Mistake.line(self, format: Format) -> Text {
  off = if steps_between(@entry.value, @right) is some(steps) { "{steps}" } else { "-" }
  hardness = match @hardness {
    :exact => "exact"
    :tie => "tie"
    :out_of_range => "out-of-range"
    :extra_bits(bits) => "{bits}"
  }

  "wrong {format.hex(@entry.input)} {@entry.value.hex(format)} {@right.hex(format)} "
    + "{off} {hardness}\n"
}

// From one end of binary64 to the other is too far for an Int.
fn steps_between(a: Value, b: Value) -> i128? {
  (i128(try ordinal_of(a)) - try ordinal_of(b)).abs()
}

fn ordinal_of(value: Value) -> Ordinal? {
  match value {
    :float(ordinal) => ordinal
    :negative_zero => 0
    :nan => none
  }
}
