import random
import ./cases { Rounding }
import ./formats { Format }
import ./functions { Function }

test "jobs follow one another, and a filter's inputs and boundaries are evenly spaced" (
  function: Function,
  rounding: Rounding,
  seed: u64,
) {
  var rng = random.new(seed)
  format = [Format.binary16, Format.bfloat16, Format.binary32][rng.below(3)]
  last = format.infinity() - 1
  var next = if rng.below(4) == 0 { -last } else { rng.below(2 * last) - last }
  query = Query { function, format, rounding, min_bits: 5 + rng.below(30) }
  var planner = Planner.new(query, :filtered, Span { first: next, last })
  for _ in 0..12 {
    job = planner.next() else {
      expect next == last + 1
      return
    }

    expect job.span.first == next
    next = job.span.last + 1
    :filter(ulp_exponent, _) = job.task else continue
    (low, high) = (format.decode(job.span.first), format.decode(job.span.last))
    expect low.exponent == high.exponent
    expect high.significand - low.significand + 1 == job.span.size()
    expect not planner.exact_candidates.any(input => job.span.has(input))
    for input in [job.span.first, job.span.last] {
      expect function.plain_answer(format, input) is :finite(answer)
        and format.decode(answer.truncated).exponent == ulp_exponent
    }
  }
}
