// Finds the cases in one span. Every decision to skip inputs is made here.
import ./cases { Case, Query }
import ./formats { Ordinal }
import ./functions { Answer }
import ./sieve { StepCount }
import ./span { Span }
import ./taylor { Block }

// This bounds the cases that a span can hold in memory.
const max_evaluations_per_span = 1024

// A span of this many inputs is quicker to evaluate than to approximate.
const few_inputs = 8

pub type Method = filtered | exhaustive

pub data Findings {
  cases: List<Case> = [],
  // How many inputs weren't skipped.
  evaluated: Int = 0,
  // How many inputs have an answer that's undefined, overflows or vanishes.
  out_of_range: i128 = 0,
}

pub fn Findings.add(edit self, later: Findings) {
  @cases.extend(later.cases)
  @evaluated += later.evaluated
  @out_of_range += later.out_of_range
}

pub type Examiner { query: Query, method: Method, exact_candidates: List<Ordinal> }

pub fn Examiner.new(query: Query, method: Method) -> Examiner {
  Examiner { query, method, exact_candidates: query.function.exact_candidates(query.format) }
}

// Returns none if the span has to be cut in two.
pub fn Examiner.examine(self, span: Span) -> Findings? {
  is_exhaustive = @method is :exhaustive
  if span.size() <= if is_exhaustive { max_evaluations_per_span } else { few_inputs } {
    return @evaluate_each(List.filled_by(Int(span.size()), step => span.first + step))
  }

  // An exact answer is listed even where floats aren't boundaries, so no filter may see one.
  if is_exhaustive or @has_exact_candidate(span) { return none }

  (first, last) = (@answer(span.first), @answer(span.last))
  if first is not :finite(_) and first == last { return Findings { out_of_range: span.size() } }
  if @stays_clear(first, last) { return Findings {} }

  block = try @block(span, first, last)
  approximation = try taylor.approximate(@query, block)
  survivors = sieve.near_steps(
    approximation.cubic,
    block.count,
    approximation.tolerance,
    limit: max_evaluations_per_span,
  ) catch _ {
    return none
  }

  @evaluate_each(survivors.map(step => span.first + step))
}

// An exhaustive search is a check on the filtered one, so it takes none of its shortcuts.
fn Examiner.answer(self, input: Ordinal) -> Answer {
  if @method is :exhaustive { return @query.function.plain_answer(@query.format, input) }
  @query.function.answer(@query.format, input)
}

fn Examiner.has_exact_candidate(self, span: Span) -> Bool {
  next = @exact_candidates.partition_point(input => input < span.first)
  @exact_candidates.get(next) is some(input) and span.has(input)
}

// Returns true if the function is so flat that its ends rule out the span, as exp is near zero.
// With no float or midpoint between them, no answer is nearer to a boundary than both ends are.
fn Examiner.stays_clear(self, first: Answer, last: Answer) -> Bool {
  (:finite(low), :finite(high)) = (first, last) else return false
  low.down() == high.down()
    and low.nearest() == high.nearest()
    and @query.classify(low) is none
    and @query.classify(high) is none
}

// Returns none unless both the inputs and the boundaries are evenly spaced.
fn Examiner.block(self, span: Span, first: Answer, last: Answer) -> Block? {
  (:finite(low), :finite(high)) = (first, last) else return none
  format = @query.format
  first_input = format.decode(span.first)
  ulp_exponent = format.decode(low.truncated).exponent
  is_even = (span.first < 0) == (span.last < 0)
    and first_input.exponent == format.decode(span.last).exponent
    and low.is_negative == high.is_negative
    and ulp_exponent == format.decode(high.truncated).exponent
  if not is_even { return none }

  Block { first_input, count: try StepCount.of(span.size()), ulp_exponent }
}

fn Examiner.evaluate_each(self, inputs: [Ordinal]) -> Findings {
  var findings = Findings { evaluated: inputs.size }
  for input in inputs {
    if @answer(input) is :finite(answer) {
      if @query.classify(answer) is some(kind) { findings.cases.push(Case { input, answer, kind }) }
    } else {
      findings.out_of_range += 1
    }
  }

  findings
}
