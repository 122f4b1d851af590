// Finds the cases in one job.
import ./cases { Case, NearMiss, Query }
import ./farey
import ./formats { Ordinal }
import ./functions { Answer }
import ./gaps { Survivors }
import ./listing { Listing }
import ./planner { Job, Method, cases_per_job, few_inputs }
import ./rounding { Position }
import ./span { Span }
import ./taylor { Approximation, Block }

// This bounds the cases that a job can hold in memory.
const max_survivors = 2 * cases_per_job

pub data Findings {
  near_misses: Listing,
  exact_answers: List<Case> = [],
  ties: List<Case> = [],
  // How many inputs weren't skipped.
  evaluated: Int = 0,
  // How many inputs have an answer that's undefined, overflows or vanishes.
  out_of_range: i128 = 0,
}

fn Findings.add(edit self, query: Query, input: Ordinal, answer: Position) {
  kind = query.classify(answer) else return
  match kind {
    :near(boundary, extra_bits) =>
      @near_misses.add(NearMiss.of(input, answer, boundary, extra_bits))
    :exact => @exact_answers.push(Case { input, answer })
    :tie => @ties.push(Case { input, answer })
  }
}

fn Findings.append(edit self, later: Findings) {
  @near_misses.append(later.near_misses)
  @exact_answers.extend(later.exact_answers)
  @ties.extend(later.ties)
  @evaluated += later.evaluated
  @out_of_range += later.out_of_range
}

pub data Examiner { query: Query, method: Method }

// The input at which a job stopped, and how many inputs a job can take on there.
pub data Unfinished { first: Ordinal, size: Int }
pub data Outcome { findings: Findings, unfinished: Unfinished? = none }

// A job may have far more cases than was expected, as where a flat function runs along a boundary.
// Then it's cut into halves, and stops once it has enough.
pub fn Examiner.examine(self, job: Job) -> Outcome {
  if @examine_whole(job) is some(findings) { return Outcome { findings } }
  (lower, upper) = job.span.split()
  var all = @nothing(), pending: List<Span> = [upper, lower]
  while pending.pop() is some(span) {
    if @examine_whole(Job { span, task: job.task }) is some(findings) {
      all.append(findings)
      if all.evaluated >= cases_per_job and span.last < job.span.last {
        unfinished = Unfinished { first: span.last + 1, size: Int(span.size()).ceil_div(2) }
        return Outcome { findings: all, unfinished }
      }
    } else {
      halves = span.split()
      pending.extend([halves.1, halves.0])
    }
  }

  Outcome { findings: all }
}

// Returns none if the job has to be cut in two.
fn Examiner.examine_whole(self, job: Job) -> Findings? {
  match job.task {
    :out_of_range => Findings { ..@nothing(), out_of_range: job.span.size() }
    :clear => @nothing()
    :filter(ulp_exponent, block_size) if job.span.size() > few_inputs =>
      @filter(job.span, ulp_exponent, block_size)
    :evaluate | :filter(_, _) =>
      @evaluate_each(List.filled_by(Int(job.span.size()), step => job.span.first + step))
  }
}

fn Examiner.nothing(self) -> Findings { Findings { near_misses: Listing.new(@query.format) } }

fn Examiner.filter(self, span: Span, ulp_exponent: Int, block_size: Int) -> Findings? {
  if @query.stays_clear(@answer(span.first), @answer(span.last)) { return @nothing() }

  // Each lane needs a block of its own.
  size = Int(span.size())
  outlook = taylor.outlook(@query, @query.format.decode(span.first), ulp_exponent)
  is_in_lanes = farey.suits(outlook.bend, outlook.density, size)
  block_count = size.ceil_div(block_size).round_up(if is_in_lanes { farey.batch_size } else { 1 })
  spacing = size.ceil_div(block_count)
  var approximations = List<Approximation>()
  approximations.reserve(block_count)
  for done in 0..size by spacing {
    first_input = @query.format.decode(span.first + done)
    block = Block { first_input, count: min(spacing, size - done), ulp_exponent }
    approximations.push(try taylor.approximate(@query, block))
  }

  var findings = @nothing()
  if is_in_lanes {
    found = farey.near_steps(approximations.map(block => block.curve), max_survivors) catch _ {
      return none
    }

    for i, steps in found {
      if steps.is_empty() { continue }
      @evaluate_steps(approximations[i], span.first + i * spacing, steps, edit findings)
    }
  } else {
    var survivors = Survivors.new(min(spacing, max_survivors))
    for i, approximation in approximations {
      survivors.search(approximation.curve) catch _ { return none }
      if findings.evaluated + survivors.steps().size > max_survivors { return none }
      findings.near_misses.make_room(survivors.steps().size)
      @evaluate_steps(approximation, span.first + i * spacing, survivors.steps(), edit findings)
    }
  }

  findings
}

// The cubic is a series in two words, and is usually close enough to give the answer.
simd fn Examiner.evaluate_steps(
  self,
  approximation: Approximation,
  first: Ordinal,
  steps: [Int],
  edit findings: Findings,
) {
  findings.evaluated += steps.size
  for step in steps {
    if approximation.near_miss(first + step, step) is some(miss) {
      if @query.lists(miss) { findings.near_misses.add(miss) }
    } else {
      @evaluate(first + step, edit findings)
    }
  }
}

// An exhaustive search is a check on the filtered one, so it takes none of its shortcuts.
fn Examiner.answer(self, input: Ordinal) -> Answer {
  if @method is :exhaustive { return @query.function.plain_answer(@query.format, input) }
  @query.answer(input)
}

fn Examiner.evaluate_each(self, inputs: [Ordinal]) -> Findings {
  var findings = Findings { ..@nothing(), evaluated: inputs.size }
  for input in inputs { @evaluate(input, edit findings) }
  findings
}

fn Examiner.evaluate(self, input: Ordinal, edit findings: Findings) {
  if @answer(input) is :finite(answer) {
    findings.add(@query, input, answer)
  } else {
    findings.out_of_range += 1
  }
}
