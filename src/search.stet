// Works through a range on all cores, and gives its cases in order, a batch at a time.
//
// What's left of the range is a queue of spans. Each round examines those at the front, and either
// finishes a span or cuts it in two. A finished span waits for those before it, and holds only a
// few cases, so a search needs little memory however many it finds.
import ./cases { Case, Query }
import ./formats { Ordinal }
import ./span { Span }

const spans_per_round = 256
const max_evaluations_per_span = 1024

pub data Findings {
  cases: List<Case> = [],
  // How many inputs the series were summed for, one by one.
  evaluated: Int = 0,
  // How many inputs have an answer that's undefined, overflows or vanishes.
  out_of_range: i128 = 0,
}

type Work = waiting(Span) | too_large(Span) | finished(Findings)

pub type Search { query: Query, queue: Deque<Work> }

pub fn Search.new(query: Query, range: Span) -> Search {
  var queue = Deque<Work>()
  queue.push_back(:waiting(range))
  Search { query, queue }
}

// Returns the findings for the next part of the range, or none at its end.
pub fn Search.next(edit self) -> Findings? {
  while @queue.first() is some(:waiting(_)) { @run_round() }
  if @queue.is_empty() { return none }

  var all = Findings {}
  while @queue.first() is some(:finished(findings)) {
    all.cases.extend(findings.cases)
    all.evaluated += findings.evaluated
    all.out_of_range += findings.out_of_range
    _ = @queue.pop_front()
  }

  all
}

fn Search.run_round(edit self) {
  var round = List<Work>()
  while round.size < spans_per_round and @queue.pop_front() is some(work) { round.push(work) }

  round.parallel_each((_, edit work) => {
    if work is :waiting(span) {
      work = if @examine(span) is some(findings) { :finished(findings) } else { :too_large(span) }
    }
  })

  while round.pop() is some(work) {
    if work is :too_large(span) {
      (lower, upper) = span.split()
      @queue.push_front(:waiting(upper))
      @queue.push_front(:waiting(lower))
    } else {
      @queue.push_front(work)
    }
  }
}

// Returns none if the span has to be cut in two.
fn Search.examine(self, span: Span) -> Findings? {
  if span.size() > max_evaluations_per_span { return none }
  evaluate_each(@query, List.filled_by(Int(span.size()), step => span.first + step))
}

fn evaluate_each(query: Query, inputs: [Ordinal]) -> Findings {
  var findings = Findings { evaluated: inputs.size }
  for input in inputs {
    if query.function.answer(query.format, input) is :finite(answer, _) {
      if query.classify(answer) is some(kind) { findings.cases.push(Case { input, answer, kind }) }
    } else {
      findings.out_of_range += 1
    }
  }

  findings
}
