fn run(query: Query, range: Span) -> Findings {
  var search = Search.new(query, range), all = Findings {}
  while search.next() is some(findings) {
    all.cases.extend(findings.cases)
    all.evaluated += findings.evaluated
    all.out_of_range += findings.out_of_range
  }

  all
}

test "every input is visited once, in order" {
  query = Query { function: :log, format: :binary16, rounding: :any, min_bits: 1 }
  found = run(query, Span { first: -1500, last: 3000 })
  expect found.cases.map(case => case.input) == List.filled_by(3000, i => i + 1)
  expect found.out_of_range == 1501
}
