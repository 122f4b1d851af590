fn half_precision(mantissa: Int, exponent: Int) -> Position {
  :among_floats(found) = place(:binary16, Integer.from_int(mantissa), exponent) else {
    panic("out of range")
  }

  found
}

const one = 0x3c00

test "a number just above a float" {
  found = half_precision((1 << 30) + 3, -30)
  expect (found.down(), found.nearest(), found.up()) == (one, one, one + 1)
  expect found.bits_for_float == 19 and found.bits_for_midpoint == 2
}

test "a negative number just beyond a midpoint" {
  found = half_precision(-(1 << 30) - (1 << 19) - 1, -30)
  expect (found.down(), found.nearest(), found.up()) == (-one - 1, -one - 1, -one)
  expect found.bits_for_float == 2 and found.bits_for_midpoint == 20
}

test "below a power of two, the ulp is the smaller one" {
  found = half_precision((1 << 30) - 1, -30)
  expect (found.down(), found.nearest(), found.up()) == (one - 1, one, one)
  expect found.bits_for_float == 19
}

test "a tie goes to the even float" {
  expect half_precision(2049, -11).nearest() == one
  expect half_precision(2051, -11).nearest() == one + 2
  expect half_precision(1, -25).nearest() == 0
  expect half_precision(65_520, 0).nearest() == Format.binary16.infinity()
}

test "the ends of the range" {
  expect place(:binary16, Integer.from_int(1), 16) == :overflowing
  expect place(:binary16, Integer.from_int(1023), -36) == :vanishing
  expect half_precision(1, -26).up() == 1
  expect half_precision(65_535, 0).down() == 0x7bff
}

test "a float's place is itself" (format: Format, draw: Int) {
  ordinal = draw % format.infinity()
  float = format.decode(ordinal)
  expect place(format, Integer.from_int(float.significand), float.exponent) is :among_floats(found)
    and found.is_float()
    and (found.down(), found.nearest(), found.up()) == (ordinal, ordinal, ordinal)
}

test "it rounds to nearest as the machine does" (mantissa: i32, shift: i16) {
  exponent = Int(shift) % 190
  expected = F32(F64(mantissa) * F64(2).powi(exponent))
  magnitude = Int(expected.abs().bits())
  match place(:binary32, Integer.from_int(mantissa), exponent) {
    :among_floats(found) => expect found.nearest() == Int(mantissa).sign() * magnitude
    :vanishing => expect magnitude == 0
    :overflowing => expect magnitude == Format.binary32.infinity()
  }
}
