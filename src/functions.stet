// The functions that can be searched, and their correctly rounded answers.
import big { Integer }
import ./ball { Ball }
import ./formats { Float, Format, Ordinal }
import ./places { Place, Position }
import ./series
import ./short_series { Rate }
import ./wide { Wide }

pub type Base = e | two | ten

// Each is increasing, so the answers at a range's ends bound all those between.
pub table Function | is_logarithm: Bool | base: Base {
  exp              | false              | :e
  exp2             | false              | :two
  exp10            | false              | :ten
  log              | true               | :e
  log2             | true               | :two
  log10            | true               | :ten
}

pub type Answer = undefined | vanishing | overflowing | finite(Position)

// This settles nearly every input, and the rest get twice as many bits until they're settled.
const first_bits = 128

// From 2^11 on, an input's exponential is far outside every format's range.
const huge_input_bits = 11

pub fn Base.ln(self, bits: Size) -> Ball {
  match self {
    :e => Ball.exact(1)
    :two => series.ln_2(bits)
    :ten => series.ln_10(bits)
  }
}

// A base's natural logarithm, in the forms that two-word arithmetic needs.
pub data Logarithm { rate: Rate, value: Wide, reciprocal: Wide }

const logarithms: List<Logarithm> = Base.all.map(base => {
  ln = base.ln(256)
  Logarithm {
    rate: Rate.of(ln),
    value: Wide.of_ball(ln),
    reciprocal: Wide.of_ball(Ball.exact(1).div(ln, 256)),
  }
})

pub fn Base.logarithm(self) -> read Logarithm { logarithms[Int(self)] }

// Two words settle nearly every input, in a thirtieth of the time that the long series take.
pub fn Function.answer(self, format: Format, input: Ordinal) -> Answer {
  x = format.decode(input)
  if @obvious_answer(x) is some(answer) { return answer }
  place = places.place_of_estimate(format, @estimate(x)) else return @plain_answer(format, input)
  answer_at_place(place)
}

// Returns the answer with a relative error below 2^-110, for an input with no obvious answer.
pub fn Function.estimate(self, x: Float) -> Wide {
  if not @is_logarithm { return short_series.exp(@base.logarithm().rate, x) }
  short_series.ln(x).mul(@base.logarithm().reciprocal)
}

fn Function.obvious_answer(self, x: Float) -> Answer? {
  if @is_logarithm {
    return if x.significand <= 0 { :undefined } else { none }
  }

  if u64(x.significand.abs()).bit_width() + x.exponent <= huge_input_bits { return none }
  if x.significand < 0 { :vanishing } else { :overflowing }
}

fn answer_at_place(place: Place) -> Answer {
  match place {
    :vanishing => :vanishing
    :overflowing => :overflowing
    :among_floats(position) => :finite(position)
  }
}

// Uses the series of any precision alone.
pub fn Function.plain_answer(self, format: Format, input: Ordinal) -> Answer {
  x = format.decode(input)
  if @obvious_answer(x) is some(answer) { return answer }

  // Places change only at fractions over a power of two. An answer that's one of those is computed
  // exactly, so this ends.
  var bits: Size = first_bits
  loop {
    value = @exact_value(x) else @approximate(x, bits)
    place = places.place(format, value.low(), value.exponent)
    if value.has_known_sign() and place == places.place(format, value.high(), value.exponent) {
      return answer_at_place(place)
    }

    bits *= 2
  }
}

pub fn Function.approximate(self, x: Float, bits: Size) -> Ball {
  if not @is_logarithm {
    exponent = Ball.exact(x.significand, x.exponent).mul(@base.ln(bits + huge_input_bits))
    return series.exp(exponent, bits)
  }

  natural = series.ln(x, bits)
  if @base is :e { natural } else { natural.div(@base.ln(bits), bits) }
}

// Returns the answer if it's a fraction over a power of two. By the theorems of Lindemann and of
// Gelfond and Schneider, the answer is only rational where the exponent is a whole number.
fn Function.exact_value(self, x: Float) -> Ball? {
  match self {
    :exp => if x.significand == 0 { Ball.exact(1) } else { none }
    :exp2 => Ball.exact(1, try x.to_int())
    :exp10 => power_of_ten(try Size.of(try x.to_int()))
    :log => if x.to_int() == 1 { Ball.exact(0) } else { none }
    :log2 => {
      odd = x.reduced()
      if odd.significand == 1 { Ball.exact(odd.exponent) } else { none }
    }
    :log10 => {
      odd = x.reduced()
      is_power = odd.exponent >= 0 and Int(5).checked_pow(odd.exponent) == odd.significand
      if is_power { Ball.exact(odd.exponent) } else { none }
    }
  }
}

fn power_of_ten(n: Size) -> Ball {
  Ball { ..Ball.exact(0, n), center: Integer.from_int(5).pow(n) }
}

// Lists, in rising order, a few inputs that include all those whose answer is a float or a
// midpoint.
pub fn Function.exact_candidates(self, format: Format) -> List<Ordinal> {
  // No higher power of five fits in a significand, even with one more bit.
  (lowest, highest) = match @base {
    :e => (0, 0)
    :two => (format.min_ulp_exponent() - 1, format.max_exponent)
    :ten => (0, format.precision)
  }

  var inputs = List<Ordinal>()
  for n in lowest..=highest {
    x = if not @is_logarithm {
      Ball.exact(n)
    } else if @base is :ten {
      power_of_ten(n)
    } else {
      Ball.exact(1, n)
    }

    if places.place(format, x.center, x.exponent) is :among_floats(at) and at.is_float() {
      inputs.push(at.down())
    }
  }

  inputs
}
