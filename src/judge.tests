fn entry_of(format: Format, line: Str) -> Entry { results.parse(format, line, 0)[0] }

// Each mode's right result is accepted, and its neighbors, its negative, -0 and nan are refused.
fn expect_right(function: Function, format: Format, input: Str, by_mode: [Str; 4]) {
  for mode in Mode.all {
    judge = Judge { function, format, mode }
    entry = entry_of(format, "{input} {by_mode[Int(mode)]}")
    expect judge.check(entry) is none

    ordinal = ordinal_of(entry.value) else 0
    nearby = [ordinal - 1, ordinal, ordinal + 1, -ordinal].filter(n => n.abs() <= format.infinity())
    for value in nearby.map(n => Value.float(n)) + [Value.negative_zero, Value.nan] {
      if value != entry.value {
        expect judge.check(Entry { ..entry, value })?.right == entry.value
      }
    }
  }
}

// The results are for nearest, down, up and zero.
test "each mode rounds its own way, on both sides of zero" {
  expect_right(:log, :binary16, "2", ["0x1.63p-1", "0x1.62cp-1", "0x1.63p-1", "0x1.62cp-1"])
  expect_right(:log, :binary16, "0.5", ["-0x1.63p-1", "-0x1.63p-1", "-0x1.62cp-1", "-0x1.62cp-1"])
  expect_right(:exp, :binary32, "-0x1p-149", ["1", "0x1.fffffep-1", "1", "0x1.fffffep-1"])
}

test "an exact answer is right in every mode, and zero is +0" {
  expect_right(:log2, :binary64, "0x1p-1074", ["-1074"; 4])
  expect_right(each(:log, :log2, :log10), each(Format.all), "1", ["0"; 4])
  expect_right(each(:exp, :exp2, :exp10), each(Format.all), each("0", "-0"), ["1"; 4])
}

test "a tie goes to the even float" {
  expect_right(:exp2, :binary16, "-25", ["0", "0", "0x1p-24", "0"])
}

test "an overflow is infinite only to nearest and up" {
  expect_right(:exp10, :binary16, each("0x1.344p+2", "5", "65504"), [
    "inf", "65504", "inf", "65504",
  ])
  expect_right(:exp2, :binary16, "16", ["inf", "65504", "inf", "65504"])
}

test "a vanishing answer is zero unless it's rounded up" {
  expect_right(:exp2, :binary64, each("-1076", "-1077", "-1e22"), ["0", "0", "0x1p-1074", "0"])
}

test "a logarithm of zero is -inf, and of a negative number is nan" {
  (function, format) = (each(Function.log, :log2, :log10), each(Format.all))
  expect_right(function, format, each("0", "-0"), ["-inf"; 4])
  expect_right(function, format, each("-0x1p-24", "-1"), ["nan"; 4])
}

fn line_for(function: Function, mode: Mode, line: Str) -> Text? {
  mistake = try Judge { function, format: :binary64, mode }.check(entry_of(:binary64, line))
  mistake.line(:binary64)
}

test "a result can be off by all of the format" {
  expect line_for(:exp, :up, "710 -inf")
    == "wrong 0x1.6300000000000p+9 -inf inf 18437736874454810624 out-of-range\n"
}

test "a midpoint is a tie only when rounding to nearest" {
  start = "wrong -0x1.0cc0000000000p+10 -0x0p+0"
  expect line_for(:exp2, :nearest, "-1075 -0") == "{start} 0x0p+0 0 tie\n"
  expect line_for(:exp2, each(:down, :zero), "-1075 -0") == "{start} 0x0p+0 0 1\n"
  expect line_for(:exp2, :up, "-1075 -0") == "{start} 0x1.0000000000000p-1074 1 1\n"
}
