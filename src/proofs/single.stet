// How far one operation in single precision is from the same in double precision.
//
// The prover can only bound a rounding once it knows the operands' signs. So each lemma here tries
// them all, and longer formulas are proved from these. Nothing here is compiled.

// The relative error of one operation on F32s.
pub const u = F64(1).ldexp(-24)

// This covers underflow.
pub const tiny = 1e-30

pub spec fn is_within(x: F64, size: F64) -> Bool { -size <= x <= size }

// A number in both precisions.
pub spec data Pair { single: F32, double: F64, size: F64, error: F64 }

// Both are within `size` of zero, and within `error` of each other.
pub spec fn agree(single: F32, double: F64, size: F64, error: F64) -> Bool {
  opaque
  is_within(F64(single), size)
    and is_within(double, size)
    and is_within(F64(single) - double, error)
}

pub spec fn Pair.agrees(self) -> Bool {
  0.0 <= @size <= 1e15 and 0.0 <= @error <= 1e15 and agree(@single, @double, @size, @error)
}

pub proof fn loosen(x: Pair, size: F64, error: F64) {
  require agree(x.single, x.double, x.size, x.error), x.size <= size, x.error <= error
  claim agree(x.single, x.double, size, error)
}

pub proof fn multiply_and_add(a: Pair, b: Pair, c: Pair, size: F64, error: F64) {
  spec m = a.size * b.size
  spec e = a.error * b.size + b.error * a.size

  require a.agrees(), b.agrees(), c.agrees(), size >= 1.002 * (m + c.size) + 9.0 * tiny
  require error >= 1.003 * (e + c.error + u * (m + c.size)) + 20.0 * tiny

  claim agree(a.single.mul_add(b.single, c.single), a.double * b.double + c.double, size, error)

  product(F64(a.single), a.double, a.size, a.error, F64(b.single), b.double, b.size, b.error)
  spec most = 1.0001 * m + tiny
  spec carried = 1.001 * e + 1e-13 * a.size * b.size + tiny
  rounded_sum(a.single, b.single, a.double * b.double, most, carried, c)
  spec sum = Pair {
    single: a.single.mul_add(b.single, c.single),
    double: a.double * b.double + c.double,
    size: 1.0001 * (most + c.size) + tiny,
    error: 1.001 * (carried + c.error + u * (most + c.size)) + 10.0 * tiny,
  }

  loosen(sum, size, error)
}

// The difference can be far smaller than the two numbers, and `result_size` bounds it.
pub proof fn subtract(a: F32, b: Pair, result_size: F64, size: F64, error: F64) {
  require b.agrees(),
    0.0 <= result_size <= 1e15,
    is_within(F64(a - b.single), result_size),
    a.abs() <= 1e15
  require error >= 1.001 * (b.error + u * result_size) + 1e-12 * b.size + 9.0 * tiny,
    size >= 1.001 * (result_size + error) + tiny,
    error <= 1e16
  claim agree(a - b.single, F64(a) - b.double, size, error)

  prove is_within(F64(b.single), b.size),
    is_within(b.double, b.size),
    is_within(F64(b.single) - b.double, b.error)

  rounded_difference(a, b.single, b.double, b.size, b.error, result_size)
  reference_is_near(
    a - b.single,
    F64(a) - b.double,
    result_size,
    1.001 * (b.error + u * result_size) + 1e-12 * b.size + 9.0 * tiny,
  )
}

proof fn rounded_difference(a: F32, b: F32, exact: F64, size: F64, error: F64, result_size: F64) {
  require 0.0 <= size <= 1e15, 0.0 <= error <= 1e15, 0.0 <= result_size <= 1e15, a.abs() <= 1e15
  require F64(b).abs() <= size,
    exact.abs() <= size,
    (F64(b) - exact).abs() <= error,
    F64(a - b).abs() <= result_size
  claim (F64(a - b) - (F64(a) - exact)).abs()
      <= 1.001 * (error + u * result_size) + 1e-12 * size + 9.0 * tiny by {
    cases a >= 0.0, b >= 0.0, exact >= 0.0, a >= b, F64(a) >= exact
  }
}

pub proof fn reference_is_near(single: F32, double: F64, size: F64, error: F64) {
  require 0.0 <= size <= 1e16, 0.0 <= error <= 1e16, double.abs() <= 1e30
  require is_within(F64(single), size), is_within(F64(single) - double, error)
  claim agree(single, double, 1.0001 * (size + error) + tiny, error)

  prove is_within(double, 1.0001 * (size + error) + tiny) by { cases F64(single) >= double }
}

// Dividing by a stride is multiplying by its inverse, which rounds twice.
pub proof fn divide(x: F32, exact: F64, stride: F32, size: F64, error: F64) {
  spec q = F64(stride)

  require 1.0 <= stride <= 1e6,
    0.0 <= size <= 1e11,
    0.0 <= error <= 1e11,
    agree(x, exact, q * size, q * error)

  claim agree(
    x * (1.0 / stride),
    exact / q,
    1.001 * size + tiny,
    1.001 * error + 2.01 * u * size + tiny,
  )

  prove is_within(F64(x), q * size),
    is_within(exact, q * size),
    is_within(F64(x) - exact, q * error)
  prove is_within(F64(x * (1.0 / stride)) - exact / q, 1.001 * error + 2.01 * u * size + tiny) by {
    cases x >= 0.0, exact >= 0.0, F64(x) >= exact
  }

  prove is_within(F64(x * (1.0 / stride)), 1.001 * size + tiny) by { cases x >= 0.0 }
  prove is_within(exact / q, 1.001 * size + tiny) by { cases exact >= 0.0 }
}

pub proof fn triangle(a: F64, b: F64, c: F64, size: F64, e: F64, f: F64) {
  require 0.0 <= size <= 1e40, 0.0 <= e <= 1e40, 0.0 <= f <= 1e40
  require is_within(a, size), is_within(b, size), is_within(c, size)
  require is_within(a - b, e), is_within(b - c, f)
  claim is_within(a - c, 1.0001 * (e + f) + 1e-14 * size + tiny) by {
    cases a >= 0.0, b >= 0.0, c >= 0.0
  }
}

proof fn product(a: F64, b: F64, m: F64, e: F64, c: F64, d: F64, n: F64, f: F64) {
  require 0.0 <= m <= 1e15, 0.0 <= n <= 1e15, 0.0 <= e <= 1e15, 0.0 <= f <= 1e15
  require is_within(a, m),
    is_within(b, m),
    is_within(c, n),
    is_within(d, n),
    is_within(a - b, e),
    is_within(c - d, f)
  claim is_within(a * c - b * d, 1.001 * (e * n + f * m) + 1e-13 * m * n + tiny) by {
    cases a >= 0.0, b >= 0.0, c >= 0.0, d >= 0.0
  }

  claim is_within(a * c, 1.0001 * (m * n) + tiny) by { cases a >= 0.0, c >= 0.0 }
  claim is_within(b * d, 1.0001 * (m * n) + tiny) by { cases b >= 0.0, d >= 0.0 }
}

proof fn shift(a: F64, b: F64, c: F64, size: F64, e: F64) {
  require 0.0 <= size <= 1e38, 0.0 <= e <= 1e38
  require a.abs() <= size, b.abs() <= size, c.abs() <= size, (a - b).abs() <= e
  claim ((a + c) - (b + c)).abs() <= 1.0001 * e + 1e-14 * size + tiny by {
    cases a >= 0.0, b >= 0.0, c >= 0.0, a + c >= 0.0, b + c >= 0.0
  }

  claim ((c + a) - (c + b)).abs() <= 1.0001 * e + 1e-14 * size + tiny by {
    cases a >= 0.0, b >= 0.0, c >= 0.0, c + a >= 0.0, c + b >= 0.0
  }
}

proof fn rounded_sum(a: F32, b: F32, exact: F64, m: F64, e: F64, c: Pair) {
  spec unrounded = F64(a) * F64(b)
  spec whole = m + c.size

  require a.abs() <= 1e16, b.abs() <= 1e16, 0.0 <= m <= 1e32, 0.0 <= e <= 1e32, c.agrees()
  require is_within(unrounded, m), is_within(exact, m), is_within(unrounded - exact, e)

  claim agree(
    a.mul_add(b, c.single),
    exact + c.double,
    1.0001 * whole + tiny,
    1.001 * (e + c.error + u * whole) + 10.0 * tiny,
  )

  spec size = 1.0001 * whole + tiny
  spec fused = F64(a.mul_add(b, c.single))
  spec sum = unrounded + F64(c.single)
  spec rounding = 1.0002 * u * whole + tiny
  spec carried = 1.0003 * (e + c.error) + 1e-13 * whole + 4.0 * tiny
  prove is_within(F64(c.single), c.size),
    is_within(c.double, c.size),
    is_within(F64(c.single) - c.double, c.error)
  prove is_within(fused, size) by { cases a >= 0.0, b >= 0.0, c.single >= 0.0 }
  prove is_within(fused - sum, rounding) by { cases a >= 0.0, b >= 0.0, c.single >= 0.0 }
  prove is_within(sum, size),
    is_within(exact + F64(c.single), size),
    is_within(exact + c.double, size)
  shift(unrounded, exact, F64(c.single), whole, e)
  shift(F64(c.single), c.double, exact, whole, c.error)
  triangle(
    sum,
    exact + F64(c.single),
    exact + c.double,
    size,
    1.0001 * e + 1e-14 * whole + tiny,
    1.0001 * c.error + 1e-14 * whole + tiny,
  )
  triangle(fused, sum, exact + c.double, size, rounding, carried)
  loosen(
    Pair {
      single: a.mul_add(b, c.single),
      double: exact + c.double,
      size,
      error: 1.0001 * (rounding + carried) + 1e-14 * size + tiny,
    },
    size,
    1.001 * (e + c.error + u * whole) + 10.0 * tiny,
  )
}

pub spec fn Pair.negated(self) -> Pair {
  Pair { single: -@single, double: -@double, size: @size, error: 1.0001 * @error + tiny }
}

pub proof fn negate(x: Pair) {
  require x.agrees()
  claim agree(-x.single, -x.double, x.size, 1.0001 * x.error + tiny)

  prove is_within(F64(-x.single) - -x.double, 1.0001 * x.error + tiny) by {
    cases F64(x.single) >= x.double
  }
}

pub proof fn product_moves_sum(a: Pair, b: Pair, c: Pair, most: F64) {
  require a.agrees(),
    b.agrees(),
    c.agrees(),
    most >= 1.0001 * a.size * b.size + 2.0 * u * c.size + tiny
  claim is_within(F64(a.single.mul_add(b.single, c.single)) - F64(c.single), most)

  prove is_within(F64(a.single), a.size),
    is_within(F64(b.single), b.size),
    is_within(F64(c.single), c.size)

  cases a.single >= 0.0, b.single >= 0.0, c.single >= 0.0
}

pub proof fn two_differences(a: F32, b: F32, c: F32, first: F64, second: F64, most: F64) {
  require a.abs() <= 1e16,
    b.abs() <= 1e16,
    c.abs() <= 1e16,
    0.0 <= first <= 1e16,
    0.0 <= second <= 1e16
  require is_within(F64(a - b), first),
    is_within(F64(b) - F64(c), second),
    most >= 1.001 * (first + second) + tiny
  claim is_within(F64(a - c), most) by { cases a >= b, b >= c, a >= c }
}

// An error of e in a square moves its root by at most e / root.
pub proof fn square_root(x: F32, d: F64, error: F64) {
  spec root = F64(x.abs().sqrt())

  require x.abs() <= 1e7, 0.0 <= d <= 1e4, 0.0 <= error <= 1e3, (F64(x) - d * d).abs() <= error

  claim (root - d).abs() * root <= 1.0001 * error + 2.11 * u * F64(x.abs()) + 1e-22

  spec size = F64(x.abs())
  prove (size - d * d).abs() <= 1.00001 * error + tiny by {
    cases x >= 0.0, F64(x) >= d * d, size >= d * d
  }

  roots_are_close(root, d, size, 2.1 * u * size + 1e-25, 1.00001 * error + tiny)
}

proof fn roots_are_close(root: F64, d: F64, square: F64, e: F64, f: F64) {
  require 0.0 <= root <= 1e4,
    0.0 <= d <= 1e4,
    0.0 <= square <= 1e7,
    0.0 <= e <= 1e4,
    0.0 <= f <= 1e4
  require (root * root - square).abs() <= e, (square - d * d).abs() <= f
  claim (root - d).abs() * root <= 1.00001 * (e + f) + 1e-13 * square + tiny by {
    cases root >= d, root * root >= square, square >= d * d
  }
}

pub proof fn chain(a: F64, b: F64, c: F64, e: F64, f: F64) {
  require a.abs() <= 1e16,
    c.abs() <= 1e16,
    0.0 <= e <= 1e16,
    0.0 <= f <= 1e16,
    is_within(a - b, e),
    is_within(b - c, f)
  claim is_within(a - c, 1.0001 * (e + f) + tiny) by { cases a >= b, b >= c, a >= c }
}
