// Cuts a range into jobs, in order. Each job can be examined without the others.
import ./cases { Query }
import ./formats { Ordinal }
import ./functions { Answer }
import ./span { Span }
import ./taylor { Outlook }

// This bounds the cases that a job is expected to hold in memory.
pub const cases_per_job = 4096

// These keep a job to about a millisecond. They have no effect on what's found.
const max_blocks_per_job = 256
const max_stretches_per_job = 2_000_000.0

// A span of this many inputs is quicker to evaluate than to approximate.
pub const few_inputs = 8

pub type Method = filtered | exhaustive

pub type Task =
  | out_of_range  // Every answer is undefined, overflows or vanishes.
  | clear         // No answer is near a boundary.
  | unwanted      // Every answer is in range, and no more near misses are wanted.
  | evaluate
  | filter(ulp_exponent: Int, block_size: Int)  // Inputs and boundaries are evenly spaced.

// What's true of a job's span is true of any part of it.
pub data Job { span: Span, task: Task }

// Each function is increasing, so the answers at a span's ends say what can be done with all of it.
spec fn is_sound(query: Query, job: Job) -> Bool {
  (first, last) = (query.answer(job.span.first), query.answer(job.span.last))
  match job.task {
    :out_of_range => first is not :finite(_) and last == first
    :clear =>
      first is :finite(low) and last is :finite(high) and query.lists_nothing_between(low, high)
    :unwanted => first is :finite(_) and last is :finite(_)
    :evaluate => true
    :filter(ulp_exponent, _) => any run: Span {
      job.span.is_part_of(run) and is_even(query, run, ulp_exponent)
    }
  }
}

// The inputs are evenly spaced, and the answers at both ends have one sign and this ulp.
spec fn is_even(query: Query, span: Span, ulp_exponent: Int) -> Bool {
  query.format.is_evenly_spaced(span.first, span.last)
    and query.answer(span.first) is :finite(low)
    and query.answer(span.last) is :finite(high)
    and low.is_negative == high.is_negative
    and query.format.decode(low.truncated).exponent == ulp_exponent
    and query.format.decode(high.truncated).exponent == ulp_exponent
}

// A span in which inputs and boundaries are evenly spaced.
data EvenRun { span: Span, ulp_exponent: Int }

type Candidates = List<Ordinal> where it.is_sorted()

pub type Planner {
  query: Query,
  method: Method,
  exact_candidates: Candidates,
  rest: Span?,
  run: EvenRun? = none,
  // This is lowered when a job has too many cases, and then slowly rises again.
  max_job_size: Int = Int.max_value(),
  pub readonly is_hunting: Bool = true,
}
  claim if @run is some(run) { is_even(@query, run.span, run.ulp_exponent) }

pub fn Planner.new(query: Query, method: Method, range: Span) -> Planner {
  Planner {
    query,
    method,
    exact_candidates: query.function.exact_candidates(query.format),
    rest: range,
  }
}

// Plans the rest of the range again, starting with jobs of at most this size.
pub fn Planner.go_back(edit self, rest: Span, max_job_size: Int) {
  (@rest, @run, @max_job_size) = (rest, none, max_job_size)
}

// From now on, plans only to find exact answers and ties, and to count what's out of range.
pub fn Planner.stop_hunting(edit self) { @is_hunting = false }

// Returns none at the end of the range.
pub fn Planner.next(edit self) -> Job? {
  claim (result is none) == (old @rest is none)
  claim if result is some(job) and old @rest is some(before) {
    job.span.is_prefix_of(before)
      and if @rest is some(after) {
        after.first == job.span.last + 1 and after.last == before.last
      } else {
        job.span.last == before.last
      }
  }

  claim if result is some(job) { is_sound(@query, job) and @spares_exact_answers(job) }
  claim @is_hunting == old @is_hunting,
    if result is some(job) and job.task is :unwanted { not @is_hunting }

  rest = try @rest
  job = @first_job(rest)
  @rest = if job.span.last < rest.last { Span { ..rest, first: job.span.last + 1 } } else { none }
  job
}

spec fn Planner.spares_exact_answers(self, job: Job) -> Bool {
  job.task is :evaluate or every input in @exact_candidates { not job.span.has(input) }
}

fn Planner.first_job(edit self, rest: Span) -> Job {
  claim result.span.is_prefix_of(rest), is_sound(@query, result), @spares_exact_answers(result)
  claim if result.task is :unwanted { not @is_hunting }

  if (@method is :exhaustive and @is_hunting) or rest.size() <= few_inputs {
    return evaluation(rest)
  }

  // An exact answer is listed even where floats aren't boundaries, so no filter may see one.
  span = @before_exact_answer(rest) else return evaluation(rest.prefix(1))

  first = @query.answer(span.first)
  if first is not :finite(_) {
    return Job {
      span: span.prefix_while(last => @query.answer(last) == first),
      task: :out_of_range,
    }
  }

  if not @is_hunting {
    return Job {
      span: span.prefix_while(last => @query.answer(last) is :finite(_)),
      task: :unwanted,
    }
  }

  job = @filtering(span, first)
  if not @query.stays_clear(first, @query.answer(job.span.last)) { return job }
  clear = span.prefix_while(last => @query.stays_clear(first, @query.answer(last)))
  prove @query.stays_clear(first, first)
  prove @query.stays_clear(first, @query.answer(clear.last))
  Job { span: clear, task: :clear }
}

// Returns none if the first input's own answer may be exact.
fn Planner.before_exact_answer(self, rest: Span) -> Span? {
  claim if result is some(span) {
    span.is_prefix_of(rest) and every input in @exact_candidates { not span.has(input) }
  }

  next = @exact_candidates.partition_point(input => input < rest.first)
  candidate = @exact_candidates.get(next) else return rest
  if candidate == rest.first { none } else { Span { ..rest, last: min(rest.last, candidate - 1) } }
}

fn evaluation(rest: Span) -> Job { Job { span: rest.prefix(cases_per_job), task: :evaluate } }

fn Planner.filtering(edit self, span: Span, first: Answer) -> Job {
  proved require first == @query.answer(span.first)
  claim result.span.is_prefix_of(span), is_sound(@query, result), result.task is not :unwanted

  run = if @run is some(known) and known.span.has(span.first) {
    known
  } else {
    @even_run(span, first)
  }

  @run = run
  even = Span { ..span, last: min(span.last, run.span.last) }
  outlook = taylor.outlook(@query, @query.format.decode(span.first), run.ulp_exponent)
  if outlook.block_size <= few_inputs { return evaluation(even) }

  size = min(job_size(outlook), @max_job_size)
  @max_job_size = @max_job_size.saturating_add(@max_job_size / 128 + 1)
  Job { span: even.prefix(size), task: :filter(run.ulp_exponent, outlook.block_size) }
}

fn Planner.even_run(self, span: Span, first: Answer) -> EvenRun {
  proved require first == @query.answer(span.first)
  claim result.span.is_prefix_of(span), is_even(@query, result.span, result.ulp_exponent)

  format = @query.format
  :finite(low) = first else panic("an answer that's out of range has its own job")
  ulp_exponent = format.decode(low.truncated).exponent
  binade = Span { ..span, last: min(span.last, format.end_of_binade(span.first)) }
  even = binade.prefix_while(last => {
    @query.answer(last) is :finite(high)
      and high.is_negative == low.is_negative
      and format.decode(high.truncated).exponent == ulp_exponent
  })

  proof formats.binade_is_evenly_spaced(format, even.first, even.last)
  EvenRun { span: even, ulp_exponent }
}

fn job_size(outlook: Outlook) -> Int {
  // If a block seldom crosses a boundary, the job after it may well be clear.
  is_flat = outlook.slope * F64(outlook.block_size) < 1.0
  var size = min(outlook.block_size * if is_flat { 1 } else { max_blocks_per_job }, outlook.reach)
  for limit in [F64(cases_per_job) / outlook.density, max_stretches_per_job / outlook.bend.cbrt()] {
    size = limit.to_int_clamped(1, size)
  }

  size
}
