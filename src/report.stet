// The listing. Near misses are written as they're found. Exact answers and ties are few, and wait
// for their own sections at the end.
import ./cases { Case, Query }
import ./findings { Findings }
import ./formats { Format }
import ./lines { Lines }
import ./quota { Limit, Quota }
import ./span { Span }

// This is kept small. It passes from core to core with each job, and some searches have very many.
pub type Report {
  query: Query,
  pub readonly quota: Quota,
  exact: List<Case> = [],
  ties: List<Case> = [],
  evaluated: Int = 0,
  out_of_range: i128 = 0,
}

pub fn Report.new(query: Query, limit: Limit?) -> Report {
  Report { query, quota: Quota.new(limit) }
}

pub fn Report.opening(self, range: Span) -> Text {
  format = @query.format
  threshold = @query.min_bits.with_noun("extra bit", "extra bits")
  "# {@query.function.name} in {format.name}, "
    + "from {format.hex(range.first)} to {format.hex(range.last)}, "
    + "{@query.rounding.name} rounding, at least {threshold}\n"
    + "# Near misses: input nearest down up extra_bits boundary\n"
}

// It takes one near miss beyond the limit to know that there were more.
pub fn Report.wants_more(self) -> Bool {
  claim result == not (@quota.limit is some(limit) and @quota.found.size > limit)

  not @quota.has_left_out()
}

// Keeps all but the near misses' lines, and returns how many of those the caller is to write.
pub fn Report.add(edit self, findings: Findings<Lines>) -> Size {
  claim @quota.found == old @quota.found + findings.near_misses.inputs()
  claim result <= findings.near_misses.count(),
    @quota.listed == old @quota.listed + findings.near_misses.inputs()[..result]

  // The limit never costs an exact answer or a tie.
  claim @exact == old @exact + findings.exact_answers, @ties == old @ties + findings.ties

  @exact.extend(findings.exact_answers)
  @ties.extend(findings.ties)
  @evaluated += findings.evaluated
  @out_of_range += findings.out_of_range
  @quota.admit(findings.near_misses)
}

pub fn Report.closing(self) -> Text {
  format = @query.format
  var lines = ""
  if @quota.has_left_out() { lines.add("# More near misses were left out\n") }
  lines.add("# Exact answers: input answer\n")
  for case in @exact {
    lines.add("exact {format.hex(case.input)} {format.hex(case.answer.nearest())}\n")
  }

  lines.add("# Exact ties: input nearest down up\n")
  for case in @ties { lines.add("tie {roundings(format, case)}\n") }
  lines
}

pub fn Report.summary(self, range: Span) -> Text {
  "inputs {range.size()}, out of range {@out_of_range}, evaluated {@evaluated}, "
    + "near misses {@quota.listed_count()}, exact answers {@exact.size}, exact ties {@ties.size}"
}

fn roundings(format: Format, case: Case) -> Text {
  columns = [case.input, case.answer.nearest(), case.answer.down(), case.answer.up()]
  columns.map(ordinal => format.hex(ordinal)).join(" ")
}
