// The inputs that a search lists and a file has no result for. As in the list, near misses are
// written as they're found, and exact answers and ties wait for the end.
import ./findings { Findings }
import ./formats { Format }
import ./near_misses { Inputs }
import ./quota { Limit, Quota }
import ./verdict { Verdict }

pub type Missing {
  pub readonly quota: Quota,
  pub readonly count: Size = 0,
  pub readonly listed_count: Size = 0,
  exact: List<Int> = [],
  ties: List<Int> = [],
}

pub fn Missing.new(limit: Limit?) -> Missing { Missing { quota: Quota.new(limit) } }

// Unlike a list, a verdict doesn't say whether there were more.
pub fn Missing.wants_more(self) -> Bool { @quota.has_room() }

// Returns the missing near misses, which the caller writes.
pub fn Missing.add(edit self, verdict: Verdict, findings: Findings<Inputs>) -> List<Int> {
  // The count stays at zero just as long as each input in each section has a result, apart
  // from the near misses that are beyond the limit.
  claim (@count == 0)
    == (old @count == 0
      and (every input in (old @quota).share_of(findings.near_misses.inputs()) {
        verdict.has_result(input)
      })
      and (every case in findings.exact_answers { verdict.has_result(case.input) })
      and (every case in findings.ties { verdict.has_result(case.input) }))

  // Each input on the list is counted, whether or not it has a result.
  claim @listed_count
    == old @listed_count
      + (old @quota).share_of(findings.near_misses.inputs()).size
      + findings.exact_answers.size
      + findings.ties.size

  listed = findings.near_misses.all[..@quota.admit(findings.near_misses)]
  near = verdict.lacking(listed)
  exact = verdict.lacking(findings.exact_answers.map(case => Int(case.input)))
  ties = verdict.lacking(findings.ties.map(case => Int(case.input)))
  @count += near.size + exact.size + ties.size
  @listed_count += listed.size + findings.exact_answers.size + findings.ties.size
  @exact.append(exact)
  @ties.append(ties)
  near
}

pub fn Missing.closing(self, format: Format) -> Text { lines(format, @exact + @ties) }

pub fn lines(format: Format, inputs: [Int]) -> Text {
  inputs.map(input => "missing {format.hex(input)}\n").join("")
}
