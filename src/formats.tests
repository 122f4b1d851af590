// Returns a float's ordinal.
pub fn binary64(x: F64) -> Int {
  if x < 0.0 { -Int(x.abs().bits()) } else { Int(x.bits()) }
}

pub fn ordinal_of_one(format: Format) -> Int { format.max_exponent * format.binade_size() }

test "floats are written as C reads them" {
  expect Format.binary64.hex(binary64(1.5)) == "0x1.8000000000000p+0"
  expect Format.binary64.hex(-1) == "-0x1.0000000000000p-1074"
  expect Format.binary32.hex(0x3dcc_cccd) == "0x1.99999ap-4"
  expect Format.binary16.hex(0x7bff) == "0x1.ffcp+15"
  expect Format.binary16.hex(0x03ff) == "0x1.ff8p-15"
  expect Format.bfloat16.hex(0x7f7f) == "0x1.fep+127"
  expect Format.bfloat16.hex(0) == "0x0p+0"
  expect Format.bfloat16.hex(0x7f80) == "inf"
}

test "a binary32 ordinal is the machine's bit pattern" (bits: u32) {
  ordinal = Int(bits) % Format.binary32.infinity()
  float = Format.binary32.decode(-ordinal)
  expect F64(float.significand) * F64(2).powi(float.exponent) == -F64(F32.from_bits(u32(ordinal)))
}
