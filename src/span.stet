import ./formats { Ordinal }

// Each prefix that's tried is this many times as long as the last, until one is too long.
const growth = 16

// Consecutive floats, including both ends.
pub data Span { first: Ordinal, last: Ordinal } where first <= last

// All of binary64 has too many floats for an Int.
pub fn Span.size(self) -> i128 { i128(@last) - @first + 1 }

pub fn Span.has(self, input: Int) -> Bool { @first <= input <= @last }

pub spec fn Span.is_part_of(self, whole: Span) -> Bool {
  whole.first <= @first and @last <= whole.last
}

pub spec fn Span.is_prefix_of(self, whole: Span) -> Bool {
  @first == whole.first and @last <= whole.last
}

// Returns the first `count` floats, or all of them.
pub fn Span.prefix(self, count: Int) -> Span {
  require count > 0
  claim result.is_prefix_of(self)

  if count < @size() { Span { first: @first, last: @first + count - 1 } } else { self }
}

// Returns the longest prefix whose last float passes a test that the first one passes, if the test
// fails for all the floats after that. It works outward from the first, since a distant float can
// be far slower to test.
pub fn Span.prefix_while(self, passes: fn(Ordinal) -> Bool) -> Span {
  claim result.is_prefix_of(self), result.last == @first or passes(result.last)

  var good = @first, bad = @prefix(growth).last
  while passes(bad) {
    invariant @first <= good <= bad <= @last

    if bad == @last { return self }
    good = bad
    bad = Int(min(good + (growth - 1) * (i128(good) - @first + 1), @last))
  }

  while good + 1 < bad {
    middle = Int((i128(good) + bad) >> 1)
    if passes(middle) { good = middle } else { bad = middle }
  }

  Span { first: @first, last: good }
}

// Cuts at the roundest ordinal inside, so that zero and the ends of binades are the first cuts.
pub fn Span.split(self) -> (Span, Span) {
  require @first < @last
  claim result.0.first == @first, result.1.first == result.0.last + 1, result.1.last == @last

  cut = if @first < 0 <= @last {
    0
  } else {
    low_bits = u64(@first ^ @last).bit_width() - 1
    (@last >> low_bits) << low_bits
  }

  (Span { first: @first, last: cut - 1 }, Span { first: cut, last: @last })
}
