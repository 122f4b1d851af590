// These run the whole program, on searches with no limit.
import server/scenarios { run_command }
import ./main { with_tool }

test "near misses, exact answers and ties each have a section" with scenarios {
  with_tool(() => {
    result = run_command("exp2 --format binary16 --from -25 --to -23.97 --bits 6")
    expect result.exit_code == 0
    expect result.stdout == """
      # exp2 in binary16, from -0x1.900p+4 to -0x1.7fcp+4, any rounding, at least 6 extra bits
      # Near misses: input nearest down up extra_bits boundary
      near -0x1.8fcp+4 0x1.000p-24 0x0p+0 0x1.000p-24 8 midpoint
      near -0x1.8f8p+4 0x1.000p-24 0x0p+0 0x1.000p-24 7 midpoint
      near -0x1.8f4p+4 0x1.000p-24 0x0p+0 0x1.000p-24 6 midpoint
      near -0x1.8f0p+4 0x1.000p-24 0x0p+0 0x1.000p-24 6 midpoint
      near -0x1.8ecp+4 0x1.000p-24 0x0p+0 0x1.000p-24 6 midpoint
      near -0x1.808p+4 0x1.000p-24 0x0p+0 0x1.000p-24 6 float
      near -0x1.804p+4 0x1.000p-24 0x0p+0 0x1.000p-24 7 float
      near -0x1.7fcp+4 0x1.000p-24 0x1.000p-24 0x1.000p-23 7 float
      # Exact answers: input answer
      exact -0x1.800p+4 0x1.000p-24
      # Exact ties: input nearest down up
      tie -0x1.900p+4 0x0p+0 0x0p+0 0x1.000p-24

      """
  })
}

test "the summary goes to standard error" with scenarios {
  with_tool(() => {
    expect run_command("log --format binary16 --from -0x1p-24 --to 0x1p-23 --bits 1").stderr
      == "hardround: inputs 4, out of range 2, evaluated 4, "
        + "near misses 2, exact answers 0, exact ties 0\n"
  })
}

test "--exhaustive evaluates every input, and prints the same list" with scenarios {
  with_tool(() => {
    arguments = "log --format binary32 --from 3 --to 3.001 --bits 12"
    (filtered, exhaustive) = (run_command(arguments), run_command("{arguments} --exhaustive"))
    expect filtered.stdout == exhaustive.stdout and filtered.stdout.contains("near 0x")
    expect exhaustive.stderr.contains("inputs 4195, out of range 0, evaluated 4195,")
    expect not filtered.stderr.contains("evaluated 4195,")
  })
}

test "the hardest binary64 logarithm is listed among its neighbors" with scenarios {
  with_tool(() => {
    result = run_command("log --from 0x1.62a88p+678 --to 0x1.62a89p+678 --bits 32")
    expect result.exit_code == 0
    expect result.stdout == """
      # log in binary64, from 0x1.62a8800000000p+678 to 0x1.62a8900000000p+678, any rounding, at least 32 extra bits
      # Near misses: input nearest down up extra_bits boundary
      near 0x1.62a8804125979p+678 0x1.d6479eb648e76p+8 0x1.d6479eb648e75p+8 0x1.d6479eb648e76p+8 36 float
      near 0x1.62a8804f68567p+678 0x1.d6479eb653329p+8 0x1.d6479eb653329p+8 0x1.d6479eb65332ap+8 37 float
      near 0x1.62a883506c6dcp+678 0x1.d6479eb87e4a4p+8 0x1.d6479eb87e4a3p+8 0x1.d6479eb87e4a4p+8 35 midpoint
      near 0x1.62a884ace495bp+678 0x1.d6479eb979d29p+8 0x1.d6479eb979d29p+8 0x1.d6479eb979d2ap+8 33 midpoint
      near 0x1.62a885c950779p+678 0x1.d6479eba471fdp+8 0x1.d6479eba471fcp+8 0x1.d6479eba471fdp+8 32 midpoint
      near 0x1.62a88613629b6p+678 0x1.d6479eba7c971p+8 0x1.d6479eba7c971p+8 0x1.d6479eba7c972p+8 66 float
      near 0x1.62a8874091760p+678 0x1.d6479ebb55fd9p+8 0x1.d6479ebb55fd9p+8 0x1.d6479ebb55fdap+8 32 float
      near 0x1.62a88850d579cp+678 0x1.d6479ebc1a848p+8 0x1.d6479ebc1a848p+8 0x1.d6479ebc1a849p+8 39 midpoint
      near 0x1.62a8886e404b3p+678 0x1.d6479ebc2fc07p+8 0x1.d6479ebc2fc06p+8 0x1.d6479ebc2fc07p+8 32 float
      near 0x1.62a888b065f94p+678 0x1.d6479ebc5f7f9p+8 0x1.d6479ebc5f7f8p+8 0x1.d6479ebc5f7f9p+8 33 midpoint
      near 0x1.62a8895fa6fd6p+678 0x1.d6479ebcde001p+8 0x1.d6479ebcde000p+8 0x1.d6479ebcde001p+8 32 float
      near 0x1.62a88a38f93f8p+678 0x1.d6479ebd7ade1p+8 0x1.d6479ebd7ade0p+8 0x1.d6479ebd7ade1p+8 32 float
      near 0x1.62a88cdda4ca8p+678 0x1.d6479ebf634d7p+8 0x1.d6479ebf634d6p+8 0x1.d6479ebf634d7p+8 34 midpoint
      near 0x1.62a88d694049cp+678 0x1.d6479ebfc812fp+8 0x1.d6479ebfc812fp+8 0x1.d6479ebfc8130p+8 32 float
      # Exact answers: input answer
      # Exact ties: input nearest down up

      """
  })
}

test "an exact answer is listed even where only midpoints count" with scenarios {
  with_tool(() => {
    result =
      run_command("log10 --format binary32 --from 999.5 --to 1000.5 --bits 13 --rounding nearest")
    expect result.exit_code == 0
    expect result.stdout == """
      # log10 in binary32, from 0x1.f3c000p+9 to 0x1.f44000p+9, nearest rounding, at least 13 extra bits
      # Near misses: input nearest down up extra_bits boundary
      near 0x1.f3cb8ep+9 0x1.7ffa2ap+1 0x1.7ffa2ap+1 0x1.7ffa2cp+1 13 midpoint
      near 0x1.f3d36cp+9 0x1.7ffb0ap+1 0x1.7ffb0ap+1 0x1.7ffb0cp+1 14 midpoint
      near 0x1.f3eed2p+9 0x1.7ffe18p+1 0x1.7ffe16p+1 0x1.7ffe18p+1 14 midpoint
      near 0x1.f406a4p+9 0x1.8000bep+1 0x1.8000bcp+1 0x1.8000bep+1 16 midpoint
      near 0x1.f4162cp+9 0x1.800276p+1 0x1.800276p+1 0x1.800278p+1 13 midpoint
      near 0x1.f4163ep+9 0x1.80027ap+1 0x1.800278p+1 0x1.80027ap+1 13 midpoint
      near 0x1.f42c2cp+9 0x1.8004e8p+1 0x1.8004e8p+1 0x1.8004eap+1 13 midpoint
      near 0x1.f42c3ep+9 0x1.8004ecp+1 0x1.8004eap+1 0x1.8004ecp+1 14 midpoint
      # Exact answers: input answer
      exact 0x1.f40000p+9 0x1.800000p+1
      # Exact ties: input nearest down up

      """
  })
}

test "a logarithm's inputs are out of range up to zero, and subnormal ones have a leading 1"
    with scenarios {
  with_tool(() => {
    result = run_command("log --format bfloat16 --from -0x1p-130 --to 0x1p-129 --bits 4")
    expect result.exit_code == 0 and result.stderr.contains("out of range 9,")
    expect result.stdout == """
      # log in bfloat16, from -0x1.00p-130 to 0x1.00p-129, any rounding, at least 4 extra bits
      # Near misses: input nearest down up extra_bits boundary
      near 0x1.00p-133 -0x1.70p+6 -0x1.72p+6 -0x1.70p+6 4 midpoint
      near 0x1.00p-132 -0x1.6ep+6 -0x1.6ep+6 -0x1.6cp+6 7 float
      near 0x1.00p-131 -0x1.6cp+6 -0x1.6cp+6 -0x1.6ap+6 4 midpoint
      near 0x1.c0p-131 -0x1.68p+6 -0x1.6ap+6 -0x1.68p+6 7 midpoint
      near 0x1.20p-130 -0x1.68p+6 -0x1.68p+6 -0x1.66p+6 6 float
      near 0x1.60p-130 -0x1.68p+6 -0x1.68p+6 -0x1.66p+6 4 midpoint
      near 0x1.80p-130 -0x1.66p+6 -0x1.68p+6 -0x1.66p+6 4 midpoint
      near 0x1.c0p-130 -0x1.66p+6 -0x1.68p+6 -0x1.66p+6 4 float
      near 0x1.e0p-130 -0x1.66p+6 -0x1.66p+6 -0x1.64p+6 5 float
      # Exact answers: input answer
      # Exact ties: input nearest down up

      """
  })
}

test "under directed rounding, a midpoint is a near miss that needs 1 extra bit" with scenarios {
  with_tool(() => {
    result =
      run_command("exp2 --format binary16 --from -25.02 --to -24.98 --bits 1 --rounding directed")
    expect result.exit_code == 0
    expect result.stdout == """
      # exp2 in binary16, from -0x1.904p+4 to -0x1.8fcp+4, directed rounding, at least 1 extra bit
      # Near misses: input nearest down up extra_bits boundary
      near -0x1.904p+4 0x0p+0 0x0p+0 0x1.000p-24 2 float
      near -0x1.900p+4 0x0p+0 0x0p+0 0x1.000p-24 1 float
      near -0x1.8fcp+4 0x1.000p-24 0x0p+0 0x1.000p-24 2 float
      # Exact answers: input answer
      # Exact ties: input nearest down up

      """
  })
}

test "inputs whose answers overflow are counted, and not listed" with scenarios {
  with_tool(() => {
    result = run_command("exp --format binary16 --from 11.07 --to 11.11 --bits 1")
    expect result.exit_code == 0 and result.stderr.contains("out of range 3,")
    expect result.stdout == """
      # exp in binary16, from 0x1.624p+3 to 0x1.638p+3, any rounding, at least 1 extra bit
      # Near misses: input nearest down up extra_bits boundary
      near 0x1.624p+3 0x1.f5cp+15 0x1.f5cp+15 0x1.f60p+15 3 midpoint
      near 0x1.628p+3 0x1.f9cp+15 0x1.f9cp+15 0x1.fa0p+15 4 float
      near 0x1.62cp+3 0x1.fdcp+15 0x1.fd8p+15 0x1.fdcp+15 6 float
      # Exact answers: input answer
      # Exact ties: input nearest down up

      """
  })
}
