// Finds the cases in one job.
import ./cases { Query }
import ./curves { rise_within }
import ./farey
import ./findings { Findings }
import ./formats { Ordinal }
import ./functions { Answer }
import ./gaps { Survivors }
import ./near_misses { NearMisses }
import ./planner { Job, Method, cases_per_job, few_inputs }
import ./span { Span }
import ./taylor { Approximation, Block }

// This bounds the cases that a job can hold in memory.
const max_survivors = 2 * cases_per_job

// It keeps near misses as an N.
pub data Examiner<N: NearMisses> { query: Query, method: Method }

// A job that stopped early says how many inputs a job can take on there.
pub data Outcome<N: NearMisses> { findings: Findings<N>, next_job_size: Int? = none }

// A job may have far more cases than was expected, as where a flat function runs along a boundary.
// Then it's cut into halves, and stops once it has enough.
pub fn Examiner.examine(self, job: Job) -> Outcome<N> {
  spec end = result.findings.end
  claim result.findings.are_for(job.span.first, end), job.span.first < end <= job.span.last + 1
  claim (result.next_job_size is none) == (end == job.span.last + 1)

  if @examine_whole(job) is some(findings) { return Outcome { findings } }

  // Each pending part is named by its last input, and begins where the search has got to by then.
  var all = Findings<N>.new(@query, job.span.first)
  var pending: List<Ordinal> = [job.span.last, job.span.split().0.last]
  while pending.last() is some(last) {
    invariant if pending.is_empty() {
      all.end == job.span.last + 1
    } else {
      pending[0] == job.span.last
    }

    // The nearest end is on top, so each part begins just after the one that was popped.
    invariant every j in 0..pending.size {
      all.end <= pending[j] and every i in 0..j { pending[j] < pending[i] }
    }

    span = Span { first: all.end, last }
    if @examine_whole(Job { span, task: job.task }) is some(findings) {
      all.append(findings)
      if all.evaluated >= cases_per_job and last < job.span.last {
        return Outcome { findings: all, next_job_size: Int(span.size()).ceil_div(2) }
      }

      _ = pending.pop()
    } else {
      pending.push(span.split().0.last)
    }
  }

  Outcome { findings: all }
}

// Returns none if the job has to be cut in two.
fn Examiner.examine_whole(self, job: Job) -> Findings<N>? {
  claim if result is some(findings) { findings.are_for(job.span.first, job.span.last + 1) }
  claim before Examiner.skip(_, skipped) {
    skipped == job.span and (job.task is :out_of_range | :clear | :unwanted or @is_flat(skipped))
  }

  match job.task {
    :out_of_range => Findings { ..@skip(job.span), out_of_range: job.span.size() }
    :clear | :unwanted => @skip(job.span)
    :filter(ulp_exponent, block_size) if job.span.size() > few_inputs =>
      @filter(job.span, ulp_exponent, block_size)
    :evaluate | :filter(_, _) => @evaluate_each(job.span)
  }
}

// No number between the answers at the span's ends would be listed.
spec fn Examiner.is_flat(self, span: Span) -> Bool {
  @answer(span.first) is :finite(low)
    and @answer(span.last) is :finite(high)
    and @query.lists_nothing_between(low, high)
}

fn Examiner.skip(self, span: Span) -> Findings<N> {
  Findings { ..Findings<N>.new(@query, span.first), end: span.last + 1 }
}

fn Examiner.filter(self, span: Span, ulp_exponent: Int, block_size: Int) -> Findings<N>? {
  claim if result is some(findings) { findings.are_for(span.first, span.last + 1) }

  if @query.stays_clear(@answer(span.first), @answer(span.last)) { return @skip(span) }

  // Each lane needs a block of its own.
  size = Int(span.size())
  outlook = taylor.outlook(@query, @query.format.decode(span.first), ulp_exponent)
  is_in_lanes = farey.suits(outlook.bend, outlook.density, size)
  block_count = size.ceil_div(block_size).round_up(if is_in_lanes { farey.batch_size } else { 1 })
  spacing = size.ceil_div(block_count)
  blocks = try @cut_into_blocks(span, spacing, ulp_exponent)

  var findings = Findings<N>.new(@query, span.first)
  if is_in_lanes {
    found = farey.near_steps(blocks.map(block => block.curve), max_survivors) catch _ {
      return none
    }

    for i, block in blocks {
      invariant findings.are_for(span.first, end_of(blocks, i, span.first))

      @evaluate_steps(block, found[i], edit findings)
    }
  } else {
    var survivors = Survivors.new(min(spacing, max_survivors))
    for i, block in blocks {
      invariant findings.are_for(span.first, end_of(blocks, i, span.first))

      survivors.search(block.curve) catch _ { return none }
      if findings.evaluated + survivors.steps().size > max_survivors { return none }
      findings.near_misses.make_room(survivors.steps().size)
      @evaluate_steps(block, survivors.steps(), edit findings)
    }
  }

  findings
}

// Where the first few of some blocks end.
spec fn end_of(blocks: [Approximation], count: Int, first: Int) -> Int {
  if 0 < count <= blocks.size {
    blocks[count - 1].first + blocks[count - 1].curve.count
  } else {
    first
  }
}

// Each block begins where the one before ended.
spec fn tile(blocks: [Approximation], first: Int, end: Int) -> Bool {
  end_of(blocks, blocks.size, first) == end
    and every i, block in blocks { block.first == end_of(blocks, i, first) }
}

// Returns none if a block is too long for its cubic.
fn Examiner.cut_into_blocks(
  self,
  span: Span,
  spacing: Int,
  ulp_exponent: Int,
) -> List<Approximation>? {
  claim if result is some(blocks) { tile(blocks, span.first, span.last + 1) }

  var blocks = List<Approximation>(), first = Int(span.first)
  blocks.reserve(Int(span.size()).ceil_div(spacing))
  while first <= span.last {
    block = Block { first, count: min(spacing, span.last + 1 - first), ulp_exponent }
    blocks.push(try taylor.approximate(@query, block))
    first += block.count
  }

  blocks
}

// If the input's answer is to be listed, it's among the findings.
spec fn Examiner.has_evaluated(self, findings: Findings<N>, input: Ordinal) -> Bool {
  if @answer(input) is :finite(answer) { findings.cover(@query, input, answer) }
}

// The same, for an answer that may have been read off the cubic.
spec fn Examiner.has_read(self, findings: Findings<N>, block: Approximation, step: Int) -> Bool {
  if block.near_miss(step) is some(miss) {
    not @query.lists(miss) or findings.near_misses.inputs().has(block.first + step)
  } else {
    @has_evaluated(findings, block.first + step)
  }
}

// The cubic is a series in two words, and is usually close enough to give the answer.
simd fn Examiner.evaluate_steps(
  self,
  block: Approximation,
  steps: [Int],
  edit findings: Findings<N>,
) {
  proved require findings.are_for(findings.first, block.first),
    rise_within(steps, 0, block.curve.count)
  claim findings.are_for(old findings.first, block.first + block.curve.count)
  claim findings.keep(old findings), every step in steps { @has_read(findings, block, step) }

  findings.evaluated += steps.size
  for step in steps {
    if block.near_miss(step) is some(miss) {
      if @query.lists(miss) { findings.near_misses.add(miss) }
    } else {
      @evaluate(block.first + step, edit findings)
    }
  }

  findings.end += block.curve.count
}

// An exhaustive search is a check on the filtered one, so it takes none of its shortcuts.
fn Examiner.answer(self, input: Ordinal) -> Answer {
  if @method is :exhaustive { return @query.function.plain_answer(@query.format, input) }
  @query.answer(input)
}

fn Examiner.evaluate_each(self, span: Span) -> Findings<N> {
  claim result.are_for(span.first, span.last + 1)
  claim every input in span.first..span.last + 1 { @has_evaluated(result, input) }

  var findings = Findings { ..Findings<N>.new(@query, span.first), evaluated: Int(span.size()) }
  for input in span.first..span.last + 1 {
    invariant every done in span.first..input { @has_evaluated(findings, done) }

    @evaluate(input, edit findings)
    findings.end += 1
  }

  findings
}

fn Examiner.evaluate(self, input: Ordinal, edit findings: Findings<N>) {
  proved require findings.rise_to(input)
  claim findings.rise_to(input + 1), findings.keep(old findings), @has_evaluated(findings, input)

  if @answer(input) is :finite(answer) {
    findings.add(@query, input, answer)
  } else {
    findings.out_of_range += 1
  }
}
