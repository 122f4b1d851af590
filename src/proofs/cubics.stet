// Why wrapping around loses only whole turns.
part of cubics

// The two numbers differ by a whole number, in fractions of 2^128.
pub spec fn is_congruent(a: Int, b: Int) -> Bool { (a - b) % (1 << 128) == 0 }

pub proof fn congruent_multiple(a: Int, b: Int, factor: Int) {
  claim if is_congruent(a, b) { is_congruent(factor * a, factor * b) }
}

pub proof fn same_height(a: Int, b: Int) {
  claim if is_congruent(a, b) { height_of(a) == height_of(b) }
}

pub spec fn exact_slope(cubic: Cubic, t: Int) -> Int {
  cubic.c1 + 2 * cubic.c2 * t + 3 * cubic.c3 * t * t
}

pub spec fn is_counted_from(local: Cubic, cubic: Cubic, start: Int) -> Bool {
  is_congruent(local.c0, exact_value(cubic, start))
    and is_congruent(local.c1, exact_slope(cubic, start))
    and is_congruent(local.c2, cubic.c2 + 3 * cubic.c3 * start)
    and local.c3 == cubic.c3
}

pub proof fn same_curve(local: Cubic, cubic: Cubic, start: Int, t: Int) {
  require is_counted_from(local, cubic, start)
  claim height_of(exact_value(local, t)) == height_of(exact_value(cubic, start + t))

  spec bend = cubic.c2 + 3 * cubic.c3 * start
  congruent_multiple(local.c1, exact_slope(cubic, start), t)
  congruent_multiple(local.c2, bend, t * t)
  prove exact_value(cubic, start + t)
    == exact_value(cubic, start)
      + t * exact_slope(cubic, start)
      + t * t * bend
      + cubic.c3 * t * t * t
  same_height(exact_value(local, t), exact_value(cubic, start + t))
}
