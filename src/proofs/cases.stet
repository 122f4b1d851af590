// Why a position's bits say whether its number is hard to round.
part of cases

proof fn threshold_is_exact(answer: Position, x: Point, min_bits: MinBits) {
  require answer.describes(x)
  claim x.needs_at_least(min_bits, x.from_float())
    == ((answer.bits_for_float else min_bits) >= min_bits)
  claim x.needs_at_least(min_bits, x.from_midpoint())
    == ((answer.bits_for_midpoint else min_bits) >= min_bits)
  claim if x.from_float() <= x.from_midpoint() and x.needs_at_least(min_bits, x.from_midpoint()) {
    x.needs_at_least(min_bits, x.from_float())
  }

  claim if x.from_float() >= x.from_midpoint() and x.needs_at_least(min_bits, x.from_float()) {
    x.needs_at_least(min_bits, x.from_midpoint())
  }

  if answer.bits_for_float is some(bits) { needs_just_so_many(x, x.from_float(), bits, min_bits) }
}

proof fn ends_are_hardest(query: Query, a: Point, x: Point, b: Point) {
  claim if a.is_at_most(x)
      and x.is_at_most(b)
      and a.down == b.down
      and a.nearest() == b.nearest()
      and query.is_hard(x) {
    query.is_hard(a) or query.is_hard(b)
  }
}
