// Why Euclid's algorithm ends on neighbors in Farey's sequence.
part of farey

// A fraction between two neighbors is made of both, so its denominator is at least their sum.
proof fn none_between(low: (Int, Int), high: (Int, Int), slope: Int, p: Int, q: Int) {
  require low.1 >= 1, high.1 >= 1, high.0 * low.1 - low.0 * high.1 == 1
  require 1 <= q < low.1 + high.1, p << 64 <= q * slope, high.1 * slope < high.0 << 64
  claim p * low.1 <= low.0 * q

  prove (p << 64) * high.1 <= q * slope * high.1, q * (high.1 * slope) < q * (high.0 << 64)

  spec above_low = p * low.1 - low.0 * q
  spec below_high = high.0 * q - p * high.1

  // It's made of `above_low` times the higher neighbor, and `below_high` times the lower.
  prove above_low * high.1 + below_high * low.1 == q
}

proof fn inverse_in_range(low: (Int, Int), high: (Int, Int)) {
  require low.1 >= 1, high.0 * low.1 - low.0 * high.1 == 1
  claim (low.0 * (-high.1).floor_mod(low.1) - 1) % low.1 == 0
}
