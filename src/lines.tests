import random
import ./places { Position }

// The plain version spells out each float afresh.
fn plain_line(
  format: Format,
  input: Ordinal,
  answer: Position,
  boundary: Boundary,
  extra_bits: Int,
) -> Text {
  floats = [input, answer.nearest(), answer.down(), answer.up()].map(float => format.hex(float))
  "near {floats.join(" ")} {extra_bits} {boundary.name}\n"
}

test "it writes the plain version's lines" (format: Format, seed: u64) {
  var rng = random.new(seed), lines = Lines.empty(format), expected = ""
  last = format.infinity() - 1
  var input = 0, truncated = 0
  for _ in 0..20 {
    // Each number is near the one before, or near one of the format's landmarks.
    if rng.below(5) == 0 {
      landmarks = [0, format.binade_size(), last, rng.below(last)]
      (input, truncated) = (landmarks[rng.below(4)], landmarks[rng.below(4)])
    }

    steps = [0, 1].map(_ => rng.below(1 << rng.below(format.precision)) * (1 - 2 * rng.below(2)))
    input = Int((i128(input) * (1 - 2 * Int(rng.below(12) == 0)) + steps[0]).clamp(-last, last))
    truncated = Int((i128(truncated) + steps[1]).clamp(0, last))
    answer = Position {
      is_negative: (seed % 2 == 0) != (rng.below(8) == 0),
      truncated,
      quarter: rng.below(4),
      bits_for_float: 2,
      bits_for_midpoint: 2,
    }

    (boundary, extra_bits) = (Boundary.all[rng.below(2)], 1 + rng.below(1 << rng.below(12)))
    lines.add(NearMiss.of(input, answer, boundary, extra_bits))
    expected.add(plain_line(format, input, answer, boundary, extra_bits))
  }

  expect lines.bytes().utf8() == expected and lines.count() == 20
  for count in 0..=20 {
    var first = copy lines
    first.keep_first(count)
    expect first.bytes().utf8() == expected.lines()[..count].map(line => "{line}\n").join("")
    expect first.count() == count
  }
}
