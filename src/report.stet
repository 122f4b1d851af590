// The words of a search's report, apart from the lines for near misses.
import ./case_list { CaseList, Search }
import ./cases { Case }
import ./formats { Format }
import ./span { Span }

pub fn opening(search: Search) -> Text {
  Search { query, range, .. } = search
  threshold = query.min_bits.with_noun("extra bit", "extra bits")
  "# {query.function.name} in {query.format.name}, "
    + "from {query.format.hex(range.first)} to {query.format.hex(range.last)}, "
    + "{query.rounding.name} rounding, at least {threshold}\n"
    + "# Near misses: input nearest down up extra_bits boundary\n"
}

pub fn closing(format: Format, list: CaseList) -> Text {
  var lines = ""
  if list.quota.has_left_out() { lines.add("# More near misses were left out\n") }
  lines.add("# Exact answers: input answer\n")
  for case in list.exact_answers {
    lines.add("exact {format.hex(case.input)} {format.hex(case.answer.nearest())}\n")
  }

  lines.add("# Exact ties: input nearest down up\n")
  for case in list.ties { lines.add("tie {roundings(format, case)}\n") }
  lines
}

pub fn summary(range: Span, list: CaseList) -> Text {
  "inputs {range.size()}, out of range {list.out_of_range}, evaluated {list.evaluated}, "
    + "near misses {list.quota.near_miss_count()}, exact answers {list.exact_answers.size}, "
    + "exact ties {list.ties.size}"
}

fn roundings(format: Format, case: Case) -> Text {
  columns = [case.input, case.answer.nearest(), case.answer.down(), case.answer.up()]
  columns.map(ordinal => format.hex(ordinal)).join(" ")
}
