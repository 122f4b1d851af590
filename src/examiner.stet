// Finds the cases in one job.
import ./cases { Case, Query }
import ./curves { Curve }
import ./farey
import ./formats { Ordinal }
import ./functions { Answer }
import ./gaps { Survivors }
import ./listing { Listing }
import ./planner { Job, Method, cases_per_job, few_inputs }
import ./rounding { Position }
import ./span { Span }
import ./taylor { Block }

// This bounds the cases that a job can hold in memory.
pub const max_survivors = 2 * cases_per_job

pub data Findings {
  near_misses: Listing,
  exact_answers: List<Case> = [],
  ties: List<Case> = [],
  // How many inputs weren't skipped.
  evaluated: Int = 0,
  // How many inputs have an answer that's undefined, overflows or vanishes.
  out_of_range: i128 = 0,
}

inline fn Findings.add(edit self, query: Query, input: Ordinal, answer: Position) {
  kind = query.classify(answer) else return
  match kind {
    :near(boundary, extra_bits) => @near_misses.add(input, answer, boundary, extra_bits)
    :exact => @exact_answers.push(Case { input, answer })
    :tie => @ties.push(Case { input, answer })
  }
}

pub data Examiner { query: Query, method: Method }

// Returns none if the job has to be cut in two.
pub fn Examiner.examine(self, job: Job) -> Findings? {
  match job.task {
    :out_of_range => Findings { ..@nothing(), out_of_range: job.span.size() }
    :clear => @nothing()
    :filter(ulp_exponent, block_size) if job.span.size() > few_inputs =>
      @filter(job.span, ulp_exponent, block_size)
    :evaluate | :filter(_, _) =>
      @evaluate_each(List.filled_by(Int(job.span.size()), step => job.span.first + step))
  }
}

fn Examiner.nothing(self) -> Findings { Findings { near_misses: Listing.new(@query.format) } }

fn Examiner.filter(self, span: Span, ulp_exponent: Int, block_size: Int) -> Findings? {
  if @query.stays_clear(@answer(span.first), @answer(span.last)) { return @nothing() }

  size = Int(span.size())
  outlook = taylor.outlook(@query, @query.format.decode(span.first), ulp_exponent)
  is_in_lanes =
    farey.suits(outlook.bend, outlook.density) and F64(size) * outlook.bend.cbrt() > 1000.0
  block_count = if is_in_lanes {
    size.ceil_div(block_size).round_up(farey.batch_size)
  } else {
    size.ceil_div(block_size)
  }

  spacing = size.ceil_div(block_count)
  var curves = List<Curve>(), done = 0
  while done < size {
    count = min(spacing, size - done)
    block = Block { first_input: @query.format.decode(span.first + done), count, ulp_exponent }
    approximation = try taylor.approximate(@query, block)
    curves.push(Curve { cubic: approximation.cubic, count, tolerance: approximation.tolerance })
    done += count
  }

  var survivors = List<Ordinal>()
  if is_in_lanes {
    found = farey.near_steps(curves, max_survivors) catch _ { return none }
    for i, steps in found {
      for step in steps { survivors.push(span.first + i * spacing + step) }
    }
  } else {
    var found = Survivors.new(max_survivors)
    for i, curve in curves {
      found.search(curve) catch _ { return none }
      for step in found.steps() { survivors.push(span.first + i * spacing + step) }
      if survivors.size > max_survivors { return none }
    }
  }

  @evaluate_each(survivors)
}

// An exhaustive search is a check on the filtered one, so it takes none of its shortcuts.
fn Examiner.answer(self, input: Ordinal) -> Answer {
  if @method is :exhaustive { return @query.function.plain_answer(@query.format, input) }
  @query.function.answer(@query.format, input)
}

fn Examiner.evaluate_each(self, inputs: [Ordinal]) -> Findings {
  var findings = Findings { ..@nothing(), evaluated: inputs.size }
  findings.near_misses.make_room(inputs.size)
  for input in inputs {
    if @answer(input) is :finite(answer) {
      findings.add(@query, input, answer)
    } else {
      findings.out_of_range += 1
    }
  }

  findings
}
