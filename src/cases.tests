import big { Integer }

// Classifies the binary16 answer 1 + ulps / 256.
fn kind_of(rounding: Rounding, min_bits: MinBits, ulps: Int) -> Kind? {
  place = places.place(:binary16, Integer.from_int((1 << 18) + ulps), -18)
  :among_floats(answer) = place else panic("it's in range")
  Query { function: :exp, format: :binary16, rounding, min_bits }.classify(answer)
}

test "the threshold includes answers that need just that many bits" {
  expect kind_of(:any, 7, each(2, 3, 253, 254)) == :near(:float, 7)
  expect kind_of(:any, 7, each(125, 126, 130, 131)) == :near(:midpoint, 7)
  expect kind_of(:any, 7, each(4, 124, 132, 252)) is none
}

test "each rounding has its own boundaries" {
  expect kind_of(:nearest, 7, 1) is none and kind_of(:directed, 7, 1) == :near(:float, 8)
  expect kind_of(:directed, 7, 129) is none and kind_of(:nearest, 7, 129) == :near(:midpoint, 8)
}

test "exact answers are always listed, and ties wherever they matter" {
  expect kind_of(each(Rounding.all), each(1, 1000), 0) == :exact
  expect kind_of(each(:any, :nearest), each(1, 1000), 128) == :tie
  expect kind_of(:directed, 2, 128) is none
}

// 10^4 in bfloat16 and 2^-26 in binary16 are each a quarter of the way from one float to the next.
test "an answer that's equally far from a float and a midpoint says midpoint" {
  (function, format, input) =
    each((Function.exp10, Format.bfloat16, 0x4080), (Function.exp2, Format.binary16, -0x4e80))
  query = Query { function, format, rounding: :any, min_bits: 1 }
  :finite(answer) = query.answer(input) else panic("it's in range")
  expect query.classify(answer) == :near(:midpoint, 2)
}
