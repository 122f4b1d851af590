// What has been found in some consecutive inputs.
import ./cases { Case, NearMiss, Query }
import ./curves { rise_within }
import ./formats { Ordinal }
import ./near_misses { NearMisses }
import ./places { Position }

pub data Findings<N: NearMisses> {
  // The inputs from `first` up to `end` have been searched.
  first: Ordinal,
  end: Int,
  near_misses: N,
  exact_answers: List<Case> = [],
  ties: List<Case> = [],
  // How many inputs weren't skipped.
  evaluated: Int = 0,
  // How many inputs have an answer that's undefined, overflows or vanishes.
  out_of_range: i128 = 0,
}

// Each list's inputs are from `first` up to `end`, in rising order and once each.
pub spec fn Findings.rise_to(self, end: Int) -> Bool {
  @first <= end
    and rise_within(@near_misses.inputs(), @first, end)
    and rise_within(@exact_answers.map(case => case.input), @first, end)
    and rise_within(@ties.map(case => case.input), @first, end)
}

// The search began at `first`, and has got as far as `end`.
pub spec fn Findings.are_for(self, first: Int, end: Int) -> Bool {
  @first == first and @end == end and @rise_to(end)
}

// If this answer is to be listed, it's in the right list.
pub spec fn Findings.cover(self, query: Query, input: Ordinal, answer: Position) -> Bool {
  match query.classify(answer) {
    some(:near(_, _)) => @near_misses.inputs().has(input)
    some(:exact) => @exact_answers.has(Case { input, answer })
    some(:tie) => @ties.has(Case { input, answer })
    none => true
  }
}

// No case has been lost since then.
pub spec fn Findings.keep(self, earlier: Findings<N>) -> Bool {
  (every input in earlier.near_misses.inputs() { @near_misses.inputs().has(input) })
    and (every case in earlier.exact_answers { @exact_answers.has(case) })
    and (every case in earlier.ties { @ties.has(case) })
}

pub fn Findings.new(query: Query, first: Ordinal) -> Findings<N> {
  claim result.are_for(first, first)

  Findings { first, end: first, near_misses: N.empty(query.format) }
}

pub fn Findings.add(edit self, query: Query, input: Ordinal, answer: Position) {
  proved require @rise_to(input)
  claim @rise_to(input + 1), @cover(query, input, answer), @keep(old self)

  kind = query.classify(answer) else return
  match kind {
    :near(boundary, extra_bits) =>
      @near_misses.add(NearMiss.of(input, answer, boundary, extra_bits))
    :exact => @exact_answers.push(Case { input, answer })
    :tie => @ties.push(Case { input, answer })
  }
}

pub fn Findings.append(edit self, later: Findings<N>) {
  proved require @rise_to(@end), later.are_for(@end, later.end)
  claim @are_for(old @first, later.end), @keep(old self), @keep(later)

  @near_misses.append(later.near_misses)
  @exact_answers.extend(later.exact_answers)
  @ties.extend(later.ties)
  @end = later.end
  @evaluated += later.evaluated
  @out_of_range += later.out_of_range
}
