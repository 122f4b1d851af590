// A ball, and one of its ends. The operations are monotonic in each operand, so a result that's
// right for the ends is right for the numbers between them.
data Sample { center: Int, radius: u32, exponent: i8, is_high_end: Bool }

fn Sample.ball(self) -> Ball {
  Ball { center: Integer.from_int(@center), radius: Integer.from_int(@radius), exponent: @exponent }
}

// Numbers are compared as integers, after multiplying them by 2^scale.
const scale = 1024

fn Sample.scaled(self) -> Integer {
  end = i128(@center) + if @is_high_end { Int(@radius) } else { -Int(@radius) }
  Integer.from_i128(end).shl(scale + Int(@exponent))
}

// Returns true if the ball holds numerator / denominator, for a positive denominator.
fn holds(ball: Ball, numerator: Integer, denominator: Integer) -> Bool {
  target = numerator.shl(scale)
  ball.low().shl(scale + ball.exponent).mul(denominator).compare(target) <= 0
    and ball.high().shl(scale + ball.exponent).mul(denominator).compare(target) >= 0
}

fn power_of_two(n: Size) -> Integer { Integer.from_int(1).shl(n) }

test "a sum holds the true sum" (a: Sample, b: Sample) {
  expect holds(a.ball().add(b.ball()), a.scaled().add(b.scaled()), power_of_two(scale))
}

test "a product holds the true product" (a: Sample, b: Sample) {
  expect holds(a.ball().mul(b.ball()), a.scaled().mul(b.scaled()), power_of_two(2 * scale))
}

test "a quotient holds the true quotient" (a: Sample, b: Sample, bits: u8) {
  if b.center <= Int(b.radius) { return }
  expect holds(a.ball().div(b.ball(), bits), a.scaled(), b.scaled())
}

test "a number stays in its ball when bits are dropped" (a: Sample, bits: i8) {
  expect holds(a.ball().fixed(bits), a.scaled(), power_of_two(scale))
}

test "a quotient of exact numbers is as precise as was asked" {
  third = Ball.exact(1).div(Ball.exact(3), 100)
  expect third.center.magnitude.bit_length() >= 100 and third.radius == Integer.from_int(2)
}
