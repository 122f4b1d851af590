import random
import ./cases { Case, Query, Rounding }
import ./formats { Format, binary64, ordinal_of_one }
import ./functions { Function }
import ./lines { Lines }
import ./near_misses { Inputs }
import ./planner { Method, cases_per_job }
import ./taylor { input_below }

// All that a search finds.
data Found {
  near_misses: List<Text> = [],
  exact_answers: List<Case> = [],
  ties: List<Case> = [],
  evaluated: Int = 0,
  out_of_range: i128 = 0,
}

fn run(query: Query, range: Span, method: Method, wanted: Int = Int.max_value()) -> Found {
  fold(
    Examiner<Lines> { query, method },
    range,
    Found {},
    all => all.near_misses.size < wanted,
    (edit all, take findings) => {
      for line in findings.near_misses.bytes().utf8_lossy().lines() { all.near_misses.push(line) }
      all.exact_answers.extend(findings.exact_answers)
      all.ties.extend(findings.ties)
      all.evaluated += findings.evaluated
      all.out_of_range += findings.out_of_range
    },
  )
}

test "every input is visited once, in order" {
  query = Query { function: :log, format: :binary16, rounding: :any, min_bits: 1 }
  found = run(query, Span { first: -1500, last: 3000 }, each(Method.all))
  expect found.near_misses.size == 3000
  for i, line in found.near_misses { expect line.starts_with("near {query.format.hex(i + 1)} ") }
  expect found.out_of_range == 1501
}

fn expect_same_as_exhaustive(query: Query, range: Span) {
  (filtered, exhaustive) = (run(query, range, :filtered), run(query, range, :exhaustive))
  expect Found { ..filtered, evaluated: 0 } == Found { ..exhaustive, evaluated: 0 }
  expect_inputs_of(filtered.near_misses, query, range)
}

// A search that keeps only inputs has those of these lines.
fn expect_inputs_of(lines: [Text], query: Query, range: Span) {
  inputs = fold(
    Examiner<Inputs> { query, method: :filtered },
    range,
    List<Int>(),
    _ => true,
    (edit all, take findings) => all.extend(findings.near_misses.all),
  )

  expect inputs.size == lines.size
  for i, input in inputs {
    expect lines[i].starts_with("near {query.format.hex(input)} ")
  }
}

test "filtering loses nothing on a random range" (
  function: Function,
  format: Format,
  rounding: Rounding,
  seed: u64,
) {
  var rng = random.new(seed)
  binades = rng.below(format.precision + 14) - format.precision - 4
  start = max(ordinal_of_one(format) + binades * format.binade_size(), 0)

  // Half of the ranges cross from one binade to the next.
  magnitude = start + if rng.below(2) == 0 { rng.below(format.binade_size()) } else { 0 }
  center = if function.is_logarithm or rng.below(2) == 0 { magnitude } else { -magnitude }
  expect_same_as_exhaustive(
    Query { function, format, rounding, min_bits: 1 + rng.below(11) },
    Span { first: center - rng.below(150), last: center + rng.below(150) },
  )
}

test "filtering loses nothing where answers overflow, vanish or become subnormal" {
  center =
    binary64(each(709.782712893384, -708.3964185322641, -745.1332191019412, -745.8263662825011))
  expect_same_as_exhaustive(
    Query { function: :exp, format: :binary64, rounding: each(Rounding.all), min_bits: each(2, 7) },
    Span { first: center - 500, last: center + 500 },
  )
}

test "filtering loses nothing at either end of any exponential's range" {
  (function, format) = (each(Function.exp, :exp2, :exp10), each(Format.all))
  query = Query { function, format, rounding: each(Rounding.all), min_bits: 4 }
  for answer in [0, 1, format.binade_size(), format.infinity()] {
    center = input_below(query, answer)
    expect_same_as_exhaustive(query, Span { first: center - 60, last: center + 60 })
  }
}

test "filtering loses nothing in any binade" (function: Function, rounding: Rounding, seed: u64) {
  var rng = random.new(seed)
  format = [Format.binary32, Format.binary64][rng.below(2)]
  center = (100 + rng.below(format.infinity() - 200)) * if rng.below(4) == 0 { -1 } else { 1 }
  expect_same_as_exhaustive(
    Query { function, format, rounding, min_bits: 1 + rng.below(8) },
    Span { first: center - rng.below(100), last: center + rng.below(100) },
  )
}

// Near zero, an exponential takes very many inputs to get from one boundary to the next. Only those
// around each crossing are near misses, and all the rest are skipped as flat.
test "skipping flat spans loses no crossing of a boundary" (rounding: Rounding, seed: u64) {
  var rng = random.new(seed)
  function = [Function.exp, Function.exp2, Function.exp10][rng.below(3)]
  format = [Format.binary32, Format.binary64][rng.below(2)]
  query = Query { function, format, rounding, min_bits: format.precision - 5 }
  float = ordinal_of_one(format) + (1 + rng.below(6)) * (1 - 2 * rng.below(2))
  (low, high) = (input_below(query, float), input_below(query, float + 1))
  if low.sign() != high.sign() or min(low.abs(), high.abs()) < 1000 { return }

  middle = Span { first: low + 1, last: high }.prefix_while(
    input => query.answer(input) is :finite(answer) and answer.quarter < 2
  ).last
  var plain = List<Text>()
  for crossing in [low, middle, high] {
    around = Span { first: crossing - 150, last: crossing + 150 }
    plain.append(run(query, around, :exhaustive).near_misses)
  }

  found = run(query, Span { first: low - 150, last: high + 150 }, :filtered)
  expect found.near_misses == plain and not plain.is_empty()
}

test "the hardest binary64 logarithm is found among ten billion inputs" {
  hardest = binary64(F64(1).ldexp(678)) + 0x6_2a88_6136_29b6
  found = run(
    Query { function: :log, format: :binary64, rounding: :any, min_bits: 55 },
    Span { first: hardest - 7_000_000_000, last: hardest + 3_000_000_000 },
    :filtered,
  )
  expect found.near_misses is [line]
    and line.starts_with("near 0x1.62a88613629b6p+678 ")
    and line.ends_with(" 66 float")
  expect found.exact_answers == [] and found.ties == []
  expect found.evaluated < 100
}

test "where exp is flat, 2^62 inputs are skipped at once" {
  found = run(
    Query { function: :exp, format: :binary64, rounding: :nearest, min_bits: 20 },
    Span { first: binary64(-1e-18), last: binary64(1e-18) },
    :filtered,
  )
  expect found.exact_answers.map(case => case.input) == [0]
  expect found.near_misses == [] and found.ties == []
}

// Here exp moves by 2^-30 ulp a step, so 2^15 inputs in a row are within 2^-16 ulp of the float.
test "a job with far more cases than expected is cut short, and loses none" {
  set_time_limit(120s)
  crossing = binary64(F64(3).ldexp(-31).log1p())
  query = Query { function: :exp, format: :binary64, rounding: :any, min_bits: 17 }
  found =
    run(query, Span { first: crossing - 100_000_000, last: crossing + 100_000_000 }, :filtered)
  plain = run(query, Span { first: crossing - 17_000, last: crossing + 17_000 }, :exhaustive)
  expect found.near_misses == plain.near_misses and found.near_misses.size > 30_000
}

test "a search goes on when the job that's cut short is its last" {
  set_time_limit(120s)
  crossing = binary64(F64(3).ldexp(-31).log1p())
  query = Query { function: :exp, format: :binary64, rounding: :any, min_bits: 17 }
  expect_same_as_exhaustive(query, Span { first: crossing - 17_000, last: crossing })
}

test "a search that stops hunting still has every exact answer, tie and input out of range" {
  format = each(Format.binary16, :bfloat16)
  query = Query { function: each(Function.all), format, rounding: each(Rounding.all), min_bits: 6 }
  range = Span { first: 1 - format.infinity(), last: format.infinity() - 1 }
  whole = run(query, range, :filtered)
  for wanted in [0, 1, 100] {
    found = run(query, range, :filtered, wanted)
    expect found.near_misses[..wanted] == whole.near_misses[..wanted]
    expect found.exact_answers == whole.exact_answers and found.ties == whole.ties
    expect found.out_of_range == whole.out_of_range and found.evaluated < whole.evaluated
  }
}

test "either method gets through 2^63 inputs at once, when no more near misses are wanted" {
  query = Query { function: :exp2, format: :binary64, rounding: :any, min_bits: 8 }

  // The range starts among near misses, so that an exhaustive search soon has one.
  range = Span { first: binary64(-1075.0) - 20_000, last: binary64(1e300) }
  found = run(query, range, each(Method.all), wanted: 1)
  expect found.exact_answers.map(case => case.input)
    == List.filled_by(2098, i => binary64(F64(i - 1074)))
  expect found.ties.map(case => case.input) == [binary64(-1075.0)]
  expect found.out_of_range == range.last - binary64(1024.0) + 1

  // Besides those 2,099 inputs, only the first job's were evaluated.
  expect not found.near_misses.is_empty() and found.evaluated - 2099 < 3 * cases_per_job
}
