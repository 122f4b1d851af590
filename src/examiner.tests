// These jobs are larger than the planner would make them, so that they have to be cut.
import ./formats { binary64 }
import ./lines { Lines }

// Takes a filter's job up again wherever it stops. Returns its lines, and how often it stopped.
fn examine_all(query: Query, whole: Span, block_size: Int) -> (Text, Int) {
  :finite(answer) = query.answer(whole.first) else panic("it's in range")
  ulp_exponent = query.format.decode(answer.truncated).exponent
  var lines = "", span = whole, stops = 0
  loop {
    job = Job { span, task: :filter(ulp_exponent, block_size) }
    outcome = Examiner<Lines> { query, method: :filtered }.examine(job)
    lines.add(outcome.findings.near_misses.bytes().utf8_lossy())
    if outcome.next_job_size is none { return (lines, stops) }
    span = Span { ..span, first: outcome.findings.end }
    stops += 1
  }
}

fn plain_lines(query: Query, span: Span) -> Text {
  outcome = Examiner<Lines> { query, method: :exhaustive }.examine(Job { span, task: :evaluate })
  outcome.findings.near_misses.bytes().utf8_lossy()
}

test "a block that's too long for its cubic is halved until it isn't" {
  query = Query { function: :log, format: :binary16, rounding: :any, min_bits: 5 }
  span = Span { first: 0x4200, last: 0x43ff }
  expect examine_all(query, span, 512) == (plain_lines(query, span), 0)
}

test "a job whose blocks have too many near misses between them is cut short" {
  set_time_limit(120s)
  query = Query { function: :exp, format: :binary64, rounding: :any, min_bits: 4 }
  span = Span { first: binary64(1.25) + 77, last: binary64(1.25) + 20_000 }
  (lines, stops) = examine_all(query, span, 1000)
  expect lines == plain_lines(query, span) and stops > 0
}

test "a job with too many near misses for the vector filter is cut short" {
  set_time_limit(120s)
  query = Query { function: :exp, format: :binary64, rounding: :any, min_bits: 24 }
  (first, part) = (binary64(1.25), 1 << 32)
  var in_parts = ""
  for at in first..first + 10 * part by part {
    (part_lines, part_stops) = examine_all(query, Span { first: at, last: at + part - 1 }, 1 << 30)
    expect part_stops == 0
    in_parts.add(part_lines)
  }

  (lines, stops) = examine_all(query, Span { first, last: first + 10 * part - 1 }, 1 << 30)
  expect lines == in_parts and stops > 0
}

test "a part that's flat is skipped, unless its ends are on each side of a boundary" {
  query = Query { function: :exp, format: :binary64, rounding: :nearest, min_bits: 62 }
  crossing = binary64(F64(1.5).ldexp(-52))
  expect examine_all(query, Span { first: crossing + 1000, last: crossing + 2000 }, 64) == ("", 0)

  span = Span { first: crossing - 500, last: crossing + 500 }
  near = Query { ..query, min_bits: 50 }
  expect examine_all(near, span, 64).0 == plain_lines(near, span) and plain_lines(near, span) != ""
}
