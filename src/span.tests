test "a span is cut at its roundest ordinal" {
  expect Span { first: 5, last: 9 }.split().1.first == 8
  expect Span { first: -9, last: -5 }.split().1.first == -8
  expect Span { first: -1, last: 1000 }.split().1.first == 0
}

test "any span of two floats or more can be cut" (a: Ordinal, b: Ordinal) {
  if a == b { return }
  span = Span { first: min(a, b), last: max(a, b) }
  (lower, upper) = span.split()
  expect lower.size() + upper.size() == span.size()
}

test "a prefix ends where its test stops passing" (span: Span, end: Ordinal) {
  if span.first <= end {
    expect span.prefix_while(last => last <= end) == Span { ..span, last: min(span.last, end) }
  }
}
