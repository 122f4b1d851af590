test "a span is cut at its roundest ordinal" {
  expect Span { first: 5, last: 9 }.split().1.first == 8
  expect Span { first: -9, last: -5 }.split().1.first == -8
  expect Span { first: -1, last: 1000 }.split().1.first == 0
}

test "any span of two floats or more can be cut" (a: Ordinal, b: Ordinal) {
  if a == b { return }
  span = Span { first: min(a, b), last: max(a, b) }
  (lower, upper) = span.split()
  expect lower.size() + upper.size() == span.size()
}

test "a prefix ends where its test stops passing" (span: Span, end: Ordinal) {
  if span.first <= end {
    expect span.prefix_while(last => last <= end) == Span { ..span, last: min(span.last, end) }
  }
}

// One input's answer can take thousands of times as long as another's, and the planner finds a
// prefix for each job. So a job mustn't pay for inputs that are far beyond it.
test "finding a prefix tests few floats, and none far beyond it" (span: Span, draw: u64, cut: u8) {
  end = span.prefix(1 + Int(draw >> 2 >> (Int(cut) % 63))).last
  var tested = List<Ordinal>()
  prefix = span.prefix_while(last => {
    tested.push(last)
    last <= end
  })

  expect prefix.last == end and tested.size < 100
  for input in tested {
    expect span.has(input) and i128(input) - span.first <= 16 * prefix.size()
  }
}
