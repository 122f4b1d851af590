// Runs a search, and prints its list and its summary.
import cores
import io
import ./case_list { CaseList, Part, Search }
import ./cases { Case }
import ./exit { Exit }
import ./formats { Format }
import ./lines { Lines }
import ./span { Span }

// Starting the other cores takes longer than evaluating this many inputs.
const inputs_for_one_core = 256

pub fn print_search(search: Search) -> Exit {
  print_list(search) catch e {
    return Exit.output_lost.because("the list is incomplete: {e}")
  }

  :success
}

fn print_list(search: Search) {
  if search.range.size() <= inputs_for_one_core { cores.at_most(1) }
  io.write_stdout(opening(search))
  (list, _) = search.run(:past_limit, (), (edit _: (), part: Part<Lines>) => {
    if part.near_misses.count() > 0 { io.write_stdout(part.near_misses.bytes()) }
  })

  io.write_stdout(closing(search.query.format, list))
  io.print_error("hardround: {summary(search.range, list)}")
}

fn opening(search: Search) -> Text {
  Search { query, range, .. } = search
  threshold = query.min_bits.with_noun("extra bit", "extra bits")
  "# {query.function.name} in {query.format.name}, "
    + "from {query.format.hex(range.first)} to {query.format.hex(range.last)}, "
    + "{query.rounding.name} rounding, at least {threshold}\n"
    + "# Near misses: input nearest down up extra_bits boundary\n"
}

fn closing(format: Format, list: CaseList) -> Text {
  var lines = ""
  if list.quota.has_left_out() { lines.add("# More near misses were left out\n") }
  lines.add("# Exact answers: input answer\n")
  for case in list.exact_answers {
    lines.add("exact {format.hex(case.input)} {format.hex(case.answer.nearest())}\n")
  }

  lines.add("# Exact ties: input nearest down up\n")
  for case in list.ties { lines.add("tie {roundings(format, case)}\n") }
  lines
}

fn summary(range: Span, list: CaseList) -> Text {
  "inputs {range.size()}, out of range {list.out_of_range}, evaluated {list.evaluated}, "
    + "near misses {list.quota.near_miss_count()}, exact answers {list.exact_answers.size}, "
    + "exact ties {list.ties.size}"
}

fn roundings(format: Format, case: Case) -> Text {
  columns = [case.input, case.answer.nearest(), case.answer.down(), case.answer.up()]
  columns.map(ordinal => format.hex(ordinal)).join(" ")
}
