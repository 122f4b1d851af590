import random { Rng }
import ./wide { expect_close }

// Favors the ends of a binade and of the tables' parts.
fn any_significand(edit rng: Rng) -> Int {
  offset = rng.below(1 << rng.below(45))
  match rng.below(4) {
    0 => (1 << 52) + offset
    1 => (1 << 53) - 1 - offset
    2 => ((256 + rng.below(256)) << 44) + offset - rng.below(2) * 2 * offset
    else => 1 + rng.below(1 << rng.below(54))
  }
}

test "exp is within its bound of the long series" (seed: u64) {
  var rng = random.new(seed)
  for _ in 0..8 {
    rate = [Ball.exact(1), series.ln_2(256), series.ln_10(256)][rng.below(3)]
    x = Float {
      significand: min(any_significand(edit rng), (1 << 53) - 1) * (1 - 2 * rng.below(2)),
      exponent: -42 - rng.below([12, 100, 1033][rng.below(3)]),
    }

    truth = series.exp(rate.mul(Ball.exact(x.significand, x.exponent)), 200)
    expect_close(exp(Rate.of(rate), x), truth, 111)
  }
}

test "exp takes a short significand with a high exponent" {
  x = Float { significand: each(-255, 0, 129, 255), exponent: each(-4, 0, 3) }
  truth = series.exp(Ball.exact(x.significand, x.exponent), 200)
  expect_close(exp(Rate.of(Ball.exact(1)), x), truth, 111)
}

test "ln is within its bound of the long series" (seed: u64) {
  var rng = random.new(seed)
  for _ in 0..8 {
    x = Float {
      significand: min(any_significand(edit rng), (1 << 53) - 1),
      exponent: if rng.below(2) == 0 { rng.below(4) - 54 } else { rng.below(2046) - 1074 },
    }

    if x.to_int() != 1 { expect_close(ln(x), series.ln(x, 256), 111) }
  }
}

expect ln(Float { significand: 1, exponent: 0 }).mantissa == 0
