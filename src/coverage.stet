// Looks up the inputs that a search lists among a file's results.
import ./case_list { Part }
import ./cases { Case }
import ./near_misses { Inputs }
import ./verdict { Verdict }

// How many inputs a search lists, in all three sections, and how many of those have no result.
pub data Coverage { listed: Size = 0, missing: Size = 0 }

// Counts the next part of the list, and returns its near misses that have no result.
pub fn Coverage.add(edit self, verdict: Verdict, part: Part<Inputs>) -> List<Int> {
  // The count stays at zero just as long as each input in each section has a result.
  claim (@missing == 0)
    == (old @missing == 0
      and (every input in part.near_misses.inputs() { verdict.has_result(input) })
      and (every case in part.exact_answers { verdict.has_result(case.input) })
      and (every case in part.ties { verdict.has_result(case.input) }))

  // Each input on the list is counted, whether or not it has a result.
  claim @listed
    == old @listed + part.near_misses.inputs().size + part.exact_answers.size + part.ties.size

  near_misses = verdict.lacking(part.near_misses.all)
  others = lacking(verdict, part.exact_answers).size + lacking(verdict, part.ties).size
  @missing += near_misses.size + others
  @listed += part.near_misses.count() + part.exact_answers.size + part.ties.size
  near_misses
}

// Returns the inputs of the cases that have no result, in the same order.
pub fn lacking(verdict: Verdict, cases: [Case]) -> List<Int> {
  verdict.lacking(cases.map(case => Int(case.input)))
}
