import random
import ./formats { binary64, ordinal_of_one }
import ./literal

fn answer_at(function: Function, format: Format, text: Str) -> Answer {
  input = literal.parse(format, text) else panic("it's a number")
  expect input.down == input.up
  function.answer(format, input.down)
}

fn position_at(function: Function, format: Format, text: Str) -> Position {
  :finite(position) = answer_at(function, format, text) else panic("it's in range")
  position
}

test "the hardest binary64 logarithm, which Lefèvre and Muller found" {
  found = position_at(:log, :binary64, "0x1.62a88613629b6p+678")
  expect Format.binary64.hex(found.nearest()) == "0x1.d6479eba7c971p+8"
  expect found.bits_for_float == 66  // mpmath puts it 2^-65.15 ulp away.
}

test "the precision rises as far as an input needs" {
  above = position_at(:exp, :binary64, "0x1p-1074")
  expect above.bits_for_float == 1022 and above.down() == binary64(1.0)
  below = position_at(:exp, :binary64, "-0x1p-1074")
  expect below.bits_for_float == 1022 and below.up() == binary64(1.0)
}

test "exact answers and exact ties" {
  expect position_at(:exp, :binary64, "0").is_float()
  expect position_at(:log, :binary64, "1").is_float()
  expect position_at(:log2, :binary64, "0x1p-1074").is_float()
  expect position_at(:log10, :binary64, "1e22").is_float()
  expect position_at(:exp10, :binary64, "22").is_float()
  expect position_at(:exp10, :binary64, "23").is_midpoint()
  expect position_at(:exp2, :binary64, "-1075").is_midpoint()
  expect position_at(:exp2, :binary64, "-1076").bits_for_midpoint == 2
}

fn is_exact(function: Function, format: Format, input: Ordinal) -> Bool {
  function.answer(format, input) is :finite(answer) and (answer.is_float() or answer.is_midpoint())
}

// No filter looks for these, so one that wasn't a candidate could be skipped.
test "in the short formats, every input with an exact answer is a candidate" {
  set_time_limit(120s)
  (function, format) = (each(Function.all), each(Format.binary16, Format.bfloat16))
  candidates = function.exact_candidates(format)
  expect candidates.is_sorted()
  for input in 1 - format.infinity()..format.infinity() {
    // Nearer to zero, exp needs the long series, and is never exact.
    if not function.is_logarithm and input != 0 and format.decode(input).exponent < -30 { continue }
    if is_exact(function, format, input) { expect candidates.has(input) }
  }
}

test "in the long formats, so is each whole number and each power of two or ten" {
  set_time_limit(120s)
  (function, format) = (each(Function.all), each(Format.binary32, Format.binary64))
  candidates = function.exact_candidates(format)
  expect candidates.is_sorted()
  for n in -1100..=1100 {
    for text in if function.is_logarithm { ["0x1p{n}", "1e{n / 10}"] } else { ["{n}", "{n}.5"] } {
      input = (literal.parse(format, text) else panic("it's a number")).down
      if is_exact(function, format, input) { expect candidates.has(input) }
    }
  }
}

test "inputs with no answer in range" {
  expect answer_at(:log, :binary64, each("0", "-1")) == :undefined
  expect answer_at(:exp, :binary64, each("710", "2047", "0x1p1023")) == :overflowing
  expect answer_at(:exp10, :binary64, each("-325", "-2047", "-0x1p1023")) == :vanishing
  expect answer_at(:exp2, :binary64, "1024") == :overflowing
}

test "answers agree with the machine's, to within its error" (function: Function, draw: u32) {
  input = Int(draw >> 1) % Format.binary32.infinity()
  x = F64(F32.from_bits(u32(input)))
  expected = match function {
    :exp => x.exp()
    :exp2 => F64(2).pow(x)
    :exp10 => F64(10).pow(x)
    :log => x.ln()
    :log2 => x.log2()
    :log10 => x.log10()
  }

  if function.answer(:binary32, input) is :finite(position) {
    expect position.down().abs() == Int(F32(expected).abs().bits())
      or position.up().abs() == Int(F32(expected).abs().bits())
  } else {
    expect not F32(expected).is_finite()
  }
}

test "two words give the plain answer" (function: Function, format: Format, seed: u64) {
  var rng = random.new(seed)
  for _ in 0..10 {
    // Most are near a power of two at which something happens, such as 1, or overflow.
    binade = (format.max_exponent + rng.below(72) - 60).clamp(0, 2 * format.max_exponent)
    offset = rng.below(1 << rng.below(format.precision)) * (1 - 2 * rng.below(2))
    magnitude = match rng.below(4) {
      0 => rng.below(format.infinity())
      1 => ordinal_of_one(format) + offset
      else => (binade * format.binade_size() + offset).abs()
    }

    input = if function.is_logarithm or rng.below(2) == 0 { magnitude } else { -magnitude }
    expect function.answer(format, input) == function.plain_answer(format, input)
  }
}
