import ./formats { binary64 }

fn exactly(ordinal: Ordinal) -> Bracket { Bracket { down: ordinal, up: ordinal } }
fn just_above(ordinal: Ordinal) -> Bracket { Bracket { down: ordinal, up: ordinal + 1 } }

test "a float can be spelled in several ways" {
  expect parse(:binary16, each("1.5", "+15e-1", ".015E2", "0x1.8", "0X3P-1", "0x.Cp+1"))
    == exactly(0x3e00)
  expect parse(:binary16, each("0", "-0.0", "0e999999999", "0x0p-99999")) == exactly(0)
}

test "any other number lies between two floats" {
  expect parse(:binary32, "0.1") == just_above(0x3dcc_cccc)
  expect parse(:binary32, "-0.1") == just_above(-0x3dcc_cccd)
  expect parse(:binary16, "1.{"0".repeat(6000)}1") == just_above(0x3c00)
  expect parse(:binary16, "0.{"9".repeat(60)}") == just_above(0x3bff)
}

test "a number may be far outside the format's range" {
  expect parse(:binary16, each("65505", "1e9223372036854775807", "0x1p99999")) == just_above(0x7bff)
  expect parse(:binary64, each("1e-324", "1e-9223372036854775808", "0x1p-1075")) == just_above(0)
  expect parse(:binary16, "0.{"0".repeat(2000)}1e2001") == exactly(0x3c00)
}

test "other text isn't a number" {
  text = each("", ".", "-", "--1", "-+1", "1e", "e5", "1.2.3", "0x", "1p3", "inf", "nan", " 1", "½")
  expect parse(:binary64, text) is none
}

test "what's printed reads back" (format: Format, draw: Int) {
  ordinal = draw % format.infinity()
  expect parse(format, format.hex(ordinal)) == exactly(ordinal)
}

test "a decimal is beside the float that the machine reads" (digits: u64, exponent: i16) {
  text = "{digits}e{Int(exponent) % 350}"
  found = parse(:binary64, text) else panic("it's a number")
  expect found.up - found.down <= 1
  if text.to_float() is some(nearest) { expect found.down <= binary64(nearest) <= found.up }
}
