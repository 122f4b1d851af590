// These tests run the real main on a simulated machine.
import server/scenarios { CommandResult, run_command, write_file }
import ./judge { Mode }

fn with_tool(scene: fn()) { scenarios.run(main, autostart: false, scene) }

test "near misses, exact answers and ties each have a section" with scenarios {
  with_tool(() => {
    result = run_command("exp2 --format binary16 --from -25 --to -23.97 --bits 6")
    expect result.exit_code == 0
    expect result.stdout == """
      # exp2 in binary16, from -0x1.900p+4 to -0x1.7fcp+4, any rounding, at least 6 extra bits
      # Near misses: input nearest down up extra_bits boundary
      near -0x1.8fcp+4 0x1.000p-24 0x0p+0 0x1.000p-24 8 midpoint
      near -0x1.8f8p+4 0x1.000p-24 0x0p+0 0x1.000p-24 7 midpoint
      near -0x1.8f4p+4 0x1.000p-24 0x0p+0 0x1.000p-24 6 midpoint
      near -0x1.8f0p+4 0x1.000p-24 0x0p+0 0x1.000p-24 6 midpoint
      near -0x1.8ecp+4 0x1.000p-24 0x0p+0 0x1.000p-24 6 midpoint
      near -0x1.808p+4 0x1.000p-24 0x0p+0 0x1.000p-24 6 float
      near -0x1.804p+4 0x1.000p-24 0x0p+0 0x1.000p-24 7 float
      near -0x1.7fcp+4 0x1.000p-24 0x1.000p-24 0x1.000p-23 7 float
      # Exact answers: input answer
      exact -0x1.800p+4 0x1.000p-24
      # Exact ties: input nearest down up
      tie -0x1.900p+4 0x0p+0 0x0p+0 0x1.000p-24

      """
  })
}

test "the summary goes to standard error" with scenarios {
  with_tool(() => {
    expect run_command("log --format binary16 --from -0x1p-24 --to 0x1p-23 --bits 1").stderr
      == "hardround: inputs 4, out of range 2, evaluated 4, "
        + "near misses 2, exact answers 0, exact ties 0\n"
  })
}

test "--exhaustive evaluates every input, and prints the same list" with scenarios {
  with_tool(() => {
    arguments = "log --format binary32 --from 3 --to 3.001 --bits 12"
    (filtered, exhaustive) = (run_command(arguments), run_command("{arguments} --exhaustive"))
    expect filtered.stdout == exhaustive.stdout and filtered.stdout.contains("near 0x")
    expect exhaustive.stderr.contains("inputs 4195, out of range 0, evaluated 4195,")
    expect not filtered.stderr.contains("evaluated 4195,")
  })
}

test "the range's ends are rounded inward" with scenarios {
  with_tool(() => {
    expect run_command("exp --format binary16 --from 1.0001 --to 1.0029 --bits 1").stdout
      .contains("from 0x1.004p+0 to 0x1.008p+0")
    expect run_command("exp --format binary16 --from 65000 --to 1e999 --bits 1").stdout
      .contains("to 0x1.ffcp+15")
  })
}

test "the hardest binary64 logarithm is listed among its neighbors" with scenarios {
  with_tool(() => {
    result = run_command("log --from 0x1.62a88p+678 --to 0x1.62a89p+678 --bits 32")
    expect result.exit_code == 0
    expect result.stdout == """
      # log in binary64, from 0x1.62a8800000000p+678 to 0x1.62a8900000000p+678, any rounding, at least 32 extra bits
      # Near misses: input nearest down up extra_bits boundary
      near 0x1.62a8804125979p+678 0x1.d6479eb648e76p+8 0x1.d6479eb648e75p+8 0x1.d6479eb648e76p+8 36 float
      near 0x1.62a8804f68567p+678 0x1.d6479eb653329p+8 0x1.d6479eb653329p+8 0x1.d6479eb65332ap+8 37 float
      near 0x1.62a883506c6dcp+678 0x1.d6479eb87e4a4p+8 0x1.d6479eb87e4a3p+8 0x1.d6479eb87e4a4p+8 35 midpoint
      near 0x1.62a884ace495bp+678 0x1.d6479eb979d29p+8 0x1.d6479eb979d29p+8 0x1.d6479eb979d2ap+8 33 midpoint
      near 0x1.62a885c950779p+678 0x1.d6479eba471fdp+8 0x1.d6479eba471fcp+8 0x1.d6479eba471fdp+8 32 midpoint
      near 0x1.62a88613629b6p+678 0x1.d6479eba7c971p+8 0x1.d6479eba7c971p+8 0x1.d6479eba7c972p+8 66 float
      near 0x1.62a8874091760p+678 0x1.d6479ebb55fd9p+8 0x1.d6479ebb55fd9p+8 0x1.d6479ebb55fdap+8 32 float
      near 0x1.62a88850d579cp+678 0x1.d6479ebc1a848p+8 0x1.d6479ebc1a848p+8 0x1.d6479ebc1a849p+8 39 midpoint
      near 0x1.62a8886e404b3p+678 0x1.d6479ebc2fc07p+8 0x1.d6479ebc2fc06p+8 0x1.d6479ebc2fc07p+8 32 float
      near 0x1.62a888b065f94p+678 0x1.d6479ebc5f7f9p+8 0x1.d6479ebc5f7f8p+8 0x1.d6479ebc5f7f9p+8 33 midpoint
      near 0x1.62a8895fa6fd6p+678 0x1.d6479ebcde001p+8 0x1.d6479ebcde000p+8 0x1.d6479ebcde001p+8 32 float
      near 0x1.62a88a38f93f8p+678 0x1.d6479ebd7ade1p+8 0x1.d6479ebd7ade0p+8 0x1.d6479ebd7ade1p+8 32 float
      near 0x1.62a88cdda4ca8p+678 0x1.d6479ebf634d7p+8 0x1.d6479ebf634d6p+8 0x1.d6479ebf634d7p+8 34 midpoint
      near 0x1.62a88d694049cp+678 0x1.d6479ebfc812fp+8 0x1.d6479ebfc812fp+8 0x1.d6479ebfc8130p+8 32 float
      # Exact answers: input answer
      # Exact ties: input nearest down up

      """
  })
}

test "an exact answer is listed even where only midpoints count" with scenarios {
  with_tool(() => {
    result =
      run_command("log10 --format binary32 --from 999.5 --to 1000.5 --bits 13 --rounding nearest")
    expect result.exit_code == 0
    expect result.stdout == """
      # log10 in binary32, from 0x1.f3c000p+9 to 0x1.f44000p+9, nearest rounding, at least 13 extra bits
      # Near misses: input nearest down up extra_bits boundary
      near 0x1.f3cb8ep+9 0x1.7ffa2ap+1 0x1.7ffa2ap+1 0x1.7ffa2cp+1 13 midpoint
      near 0x1.f3d36cp+9 0x1.7ffb0ap+1 0x1.7ffb0ap+1 0x1.7ffb0cp+1 14 midpoint
      near 0x1.f3eed2p+9 0x1.7ffe18p+1 0x1.7ffe16p+1 0x1.7ffe18p+1 14 midpoint
      near 0x1.f406a4p+9 0x1.8000bep+1 0x1.8000bcp+1 0x1.8000bep+1 16 midpoint
      near 0x1.f4162cp+9 0x1.800276p+1 0x1.800276p+1 0x1.800278p+1 13 midpoint
      near 0x1.f4163ep+9 0x1.80027ap+1 0x1.800278p+1 0x1.80027ap+1 13 midpoint
      near 0x1.f42c2cp+9 0x1.8004e8p+1 0x1.8004e8p+1 0x1.8004eap+1 13 midpoint
      near 0x1.f42c3ep+9 0x1.8004ecp+1 0x1.8004eap+1 0x1.8004ecp+1 14 midpoint
      # Exact answers: input answer
      exact 0x1.f40000p+9 0x1.800000p+1
      # Exact ties: input nearest down up

      """
  })
}

test "a logarithm's inputs are out of range up to zero, and subnormal ones have a leading 1"
    with scenarios {
  with_tool(() => {
    result = run_command("log --format bfloat16 --from -0x1p-130 --to 0x1p-129 --bits 4")
    expect result.exit_code == 0 and result.stderr.contains("out of range 9,")
    expect result.stdout == """
      # log in bfloat16, from -0x1.00p-130 to 0x1.00p-129, any rounding, at least 4 extra bits
      # Near misses: input nearest down up extra_bits boundary
      near 0x1.00p-133 -0x1.70p+6 -0x1.72p+6 -0x1.70p+6 4 midpoint
      near 0x1.00p-132 -0x1.6ep+6 -0x1.6ep+6 -0x1.6cp+6 7 float
      near 0x1.00p-131 -0x1.6cp+6 -0x1.6cp+6 -0x1.6ap+6 4 midpoint
      near 0x1.c0p-131 -0x1.68p+6 -0x1.6ap+6 -0x1.68p+6 7 midpoint
      near 0x1.20p-130 -0x1.68p+6 -0x1.68p+6 -0x1.66p+6 6 float
      near 0x1.60p-130 -0x1.68p+6 -0x1.68p+6 -0x1.66p+6 4 midpoint
      near 0x1.80p-130 -0x1.66p+6 -0x1.68p+6 -0x1.66p+6 4 midpoint
      near 0x1.c0p-130 -0x1.66p+6 -0x1.68p+6 -0x1.66p+6 4 float
      near 0x1.e0p-130 -0x1.66p+6 -0x1.66p+6 -0x1.64p+6 5 float
      # Exact answers: input answer
      # Exact ties: input nearest down up

      """
  })
}

test "under directed rounding, a midpoint is a near miss that needs 1 extra bit" with scenarios {
  with_tool(() => {
    result =
      run_command("exp2 --format binary16 --from -25.02 --to -24.98 --bits 1 --rounding directed")
    expect result.exit_code == 0
    expect result.stdout == """
      # exp2 in binary16, from -0x1.904p+4 to -0x1.8fcp+4, directed rounding, at least 1 extra bit
      # Near misses: input nearest down up extra_bits boundary
      near -0x1.904p+4 0x0p+0 0x0p+0 0x1.000p-24 2 float
      near -0x1.900p+4 0x0p+0 0x0p+0 0x1.000p-24 1 float
      near -0x1.8fcp+4 0x1.000p-24 0x0p+0 0x1.000p-24 2 float
      # Exact answers: input answer
      # Exact ties: input nearest down up

      """
  })
}

test "inputs whose answers overflow are counted, and not listed" with scenarios {
  with_tool(() => {
    result = run_command("exp --format binary16 --from 11.07 --to 11.11 --bits 1")
    expect result.exit_code == 0 and result.stderr.contains("out of range 3,")
    expect result.stdout == """
      # exp in binary16, from 0x1.624p+3 to 0x1.638p+3, any rounding, at least 1 extra bit
      # Near misses: input nearest down up extra_bits boundary
      near 0x1.624p+3 0x1.f5cp+15 0x1.f5cp+15 0x1.f60p+15 3 midpoint
      near 0x1.628p+3 0x1.f9cp+15 0x1.f9cp+15 0x1.fa0p+15 4 float
      near 0x1.62cp+3 0x1.fdcp+15 0x1.fd8p+15 0x1.fdcp+15 6 float
      # Exact answers: input answer
      # Exact ties: input nearest down up

      """
  })
}

test "a limit ends a list of trillions, and says that there were more" with scenarios {
  with_tool(() => {
    result = run_command("exp --from 1 --to 2 --bits 12 --limit 3{each("", " --exhaustive")}")
    expect result.exit_code == 0 and result.stderr.contains("near misses 3,")
    expect result.stderr.contains("inputs 4503599627370497, out of range 0,")
    expect result.stdout == """
      # exp in binary64, from 0x1.0000000000000p+0 to 0x1.0000000000000p+1, any rounding, at least 12 extra bits
      # Near misses: input nearest down up extra_bits boundary
      near 0x1.000000000007bp+0 0x1.5bf0a8b145810p+1 0x1.5bf0a8b145810p+1 0x1.5bf0a8b145811p+1 13 midpoint
      near 0x1.000000000024cp+0 0x1.5bf0a8b145a89p+1 0x1.5bf0a8b145a88p+1 0x1.5bf0a8b145a89p+1 12 midpoint
      near 0x1.0000000000464p+0 0x1.5bf0a8b145d61p+1 0x1.5bf0a8b145d60p+1 0x1.5bf0a8b145d61p+1 14 float
      # More near misses were left out
      # Exact answers: input answer
      # Exact ties: input nearest down up

      """
  })
}

test "a list that just fits its limit is unchanged, and one more near miss is marked"
    with scenarios {
  with_tool(() => {
    command = "exp --format binary16 --from 1 --to 100 --bits 11 --rounding nearest"
    (six, five) = (run_command("{command} --limit 6"), run_command("{command} --limit 5"))
    expect six == run_command(command) and six == run_command("{command} --limit {Int.max_value()}")
    expect six.exit_code == 0 and six.stderr.contains("near misses 6,")
    expect six.stdout == """
      # exp in binary16, from 0x1.000p+0 to 0x1.900p+6, nearest rounding, at least 11 extra bits
      # Near misses: input nearest down up extra_bits boundary
      near 0x1.904p+0 0x1.31cp+2 0x1.318p+2 0x1.31cp+2 11 midpoint
      near 0x1.c0cp+0 0x1.718p+2 0x1.714p+2 0x1.718p+2 11 midpoint
      near 0x1.e14p+0 0x1.a38p+2 0x1.a34p+2 0x1.a38p+2 11 midpoint
      near 0x1.50cp+2 0x1.81cp+7 0x1.818p+7 0x1.81cp+7 11 midpoint
      near 0x1.d60p+2 0x1.82cp+10 0x1.828p+10 0x1.82cp+10 11 midpoint
      near 0x1.5f0p+3 0x1.c58p+15 0x1.c54p+15 0x1.c58p+15 12 midpoint
      # Exact answers: input answer
      # Exact ties: input nearest down up

      """
    expect five.exit_code == 0 and five.stderr.contains("inputs 6721, out of range 3253,")
    sixth = "near 0x1.5f0p+3 0x1.c58p+15 0x1.c54p+15 0x1.c58p+15 12 midpoint"
    expect five.stdout == six.stdout.replace(sixth, "# More near misses were left out")
  })
}

test "an exhaustive search has a limit too" with scenarios {
  with_tool(() => {
    search = "log --format binary16 --from 1 --to 1000 --bits 10 --rounding directed"
    result = run_command("{search} --limit 2 --exhaustive")
    expect result.exit_code == 0 and result.stderr.contains("near misses 2,")
    expect result.stdout == """
      # log in binary16, from 0x1.000p+0 to 0x1.f40p+9, directed rounding, at least 10 extra bits
      # Near misses: input nearest down up extra_bits boundary
      near 0x1.004p+0 0x1.ffcp-11 0x1.ffcp-11 0x1.000p-10 11 float
      near 0x1.b94p+0 0x1.16cp-1 0x1.16cp-1 0x1.170p-1 10 float
      # More near misses were left out
      # Exact answers: input answer
      exact 0x1.000p+0 0x0p+0
      # Exact ties: input nearest down up

      """
  })
}

test "exact answers and ties beyond the limit are still listed" with scenarios {
  with_tool(() => {
    result = run_command("exp10 --from 21.5 --to 1e9 --bits 3 --limit 1{each("", " --exhaustive")}")
    expect result.stderr.ends_with("near misses 1, exact answers 1, exact ties 1\n")
    expect result.stdout.lines()[3..] == [
      "# More near misses were left out",
      "# Exact answers: input answer",
      "exact 0x1.6000000000000p+4 0x1.0f0cf064dd592p+73",
      "# Exact ties: input nearest down up",
      "tie 0x1.7000000000000p+4 0x1.52d02c7e14af6p+76 0x1.52d02c7e14af6p+76 0x1.52d02c7e14af7p+76",
    ]
  })
}

test "a limited list has its exact answers and ties, in a range that goes on to overflow"
    with scenarios {
  with_tool(() => {
    result = run_command("exp10 --from 20.5 --to 400 --bits 12 --limit 1")
    expect result.exit_code == 0
    expect result.stdout == """
      # exp10 in binary64, from 0x1.4800000000000p+4 to 0x1.9000000000000p+8, any rounding, at least 12 extra bits
      # Near misses: input nearest down up extra_bits boundary
      near 0x1.48000000000b1p+4 0x1.1248ab5bf0842p+68 0x1.1248ab5bf0842p+68 0x1.1248ab5bf0843p+68 14 midpoint
      # More near misses were left out
      # Exact answers: input answer
      exact 0x1.5000000000000p+4 0x1.b1ae4d6e2ef50p+69
      exact 0x1.6000000000000p+4 0x1.0f0cf064dd592p+73
      # Exact ties: input nearest down up
      tie 0x1.7000000000000p+4 0x1.52d02c7e14af6p+76 0x1.52d02c7e14af6p+76 0x1.52d02c7e14af7p+76

      """
  })
}

fn refusal(message: Str) -> CommandResult {
  CommandResult { exit_code: 2, stderr: "hardround: {message} (see --help)\n" }
}

test "a bad command line is refused" with scenarios {
  with_tool(() => {
    no_float = refusal("the format has no float from --from up to --to")
    expect run_command("exp --from 2 --to 1 --bits 9") == no_float
    expect run_command("exp --from 0.1 --to 0.1 --bits 9") == no_float
    expect run_command("exp --format binary32 --from 0.1 --to 0.1 --bits 9") == no_float
    expect run_command("exp --from 1e400 --to 1e500 --bits 9") == no_float
    expect run_command("exp --from one --to 2 --bits 9")
      == refusal("--from has to be a finite number, in decimal or hexadecimal")
    expect run_command("exp --from 1 --to inf --bits 9")
      == refusal("--to has to be a finite number, in decimal or hexadecimal")
    expect run_command("exp --from 1 --to 2 --bits 0") == refusal("--bits must be at least 1")
    expect run_command("exp") == refusal("--from is needed")
    expect run_command("exp --from 1 --bits 9") == refusal("--to is needed")
    expect run_command("exp --from 1 --to 2") == refusal("--bits is needed")
    expect run_command("exp --from 1 --to 1 --bits 9 --mode nearest")
      == refusal("--mode needs --judge")
  })
}

test "a second log or range is refused, and doesn't replace the first" with scenarios {
  with_tool(() => {
    write_file("bad.txt", "1 2\n")
    write_file("good.txt", "0 1\n")
    expect run_command("exp --judge {each("bad.txt", "absent.txt", "-")} --judge good.txt")
      == refusal("--judge was given twice")
    expect run_command("exp --format binary16 --from 1 --to 2 --from 3 --to 4 --bits 12")
      == refusal("--from was given twice")
  })
}

test "no option takes a value twice, even the same one, however it's spelled" with scenarios {
  with_tool(() => {
    options = [
      ("--format", "binary64"),
      ("--from", "0"),
      ("--to", "0"),
      ("--bits", "12"),
      ("--rounding", "any"),
      ("--limit", "1"),
      ("--judge", "-"),
      ("--mode", "nearest"),
    ]

    gap = each(" ", "=")
    once = "exp {options.map(((name, value)) => "{name}{gap}{value}").join(" ")}"
    expect run_command(once, "0 1").exit_code == 0
    for (name, value) in options {
      for again in ["{name} {value}", "{name}={value}"] {
        expect run_command("{once} {again}", "0 1") == refusal("{name} was given twice")
      }
    }
  })
}

test "--exhaustive may be repeated" with scenarios {
  with_tool(() => {
    command = "log --format binary32 --from 3 --to 3.001 --bits 12 --exhaustive"
    twice = run_command("{command} --exhaustive")
    expect twice.exit_code == 0 and twice == run_command(command)
  })
}

test "a limit is read as --bits is" with scenarios {
  with_tool(() => {
    command = "exp --from 1 --to 2"
    expect run_command("{command} --bits 12 --limit 0") == refusal("--limit must be at least 1")
    bad = each("-1", "1.5", "1e3", "0x10", "many", "9223372036854775808")
    for_bits = run_command("{command} --bits {bad}")
    expect run_command("{command} --bits 12 --limit {bad}")
      == CommandResult { exit_code: 2, stderr: for_bits.stderr.replace("--bits", "--limit") }
  })
}

test "each wrong result gets a line, in the file's order" with scenarios {
  with_tool(() => {
    write_file(
      "results.txt",
      """
        # expf on the target
        -0x1.65cf3p+6 0x1.edb9cp-130
        -0x1.d2259ap+3 0x1.fa6634p-22

        0x1.2e3554p-6\t0x1.04c40e0000000p+0\r
          0 1
        -0x1.f02a66p+1 0x1.539970p-6
        -0x1.d2259ap+3 0x1.fa6636p-22
        1 0x1.5bf0b0p+1

        """,
    )
    result = run_command("exp --judge results.txt --format binary32")
    expect (result.exit_code, result.stderr) == (3, "hardround: results 7, wrong 3\n")
    expect result.stdout == """
      wrong -0x1.d2259ap+3 0x1.fa6634p-22 0x1.fa6636p-22 1 29
      wrong 0x1.2e3554p-6 0x1.04c40ep+0 0x1.04c40cp+0 1 26
      wrong 0x1.000000p+0 0x1.5bf0b0p+1 0x1.5bf0a8p+1 4 3

      """
  })
}

test "a logarithm's zeros, infinities and nans are judged, from standard input" with scenarios {
  with_tool(() => {
    input = """
      0.5 -0x1.62e42fefa39efp-1
      0.5 -0x1.62e42fefa39f0p-1
      2 0x1.62e42fefa39efp-1
      1 -0
      1 0
      -0 -INF
      -0 nan
      0 -0x1.fffffffffffffp+1023
      -1 -NaN
      -2 -inf
      """
    result = run_command("log --judge - --mode zero", input)
    expect (result.exit_code, result.stderr) == (3, "hardround: results 10, wrong 5\n")
    expect result.stdout == """
      wrong 0x1.0000000000000p-1 -0x1.62e42fefa39f0p-1 -0x1.62e42fefa39efp-1 1 3
      wrong 0x1.0000000000000p+0 -0x0p+0 0x0p+0 0 exact
      wrong 0x0p+0 nan -inf - out-of-range
      wrong 0x0p+0 -0x1.fffffffffffffp+1023 -inf 1 out-of-range
      wrong -0x1.0000000000000p+1 -inf nan - out-of-range

      """
  })
}

test "rounding up, an answer may overflow but never vanishes" with scenarios {
  with_tool(() => {
    write_file(
      "results.txt",
      """
        16 inf
        17 65504
        -100 0
        -100 0x1p-24
        -25 0
        -24 0x1p-23
        0.5 0x1.6ap+0

        """,
    )
    result = run_command("exp2 --judge results.txt --format binary16 --mode up")
    expect (result.exit_code, result.stderr) == (3, "hardround: results 7, wrong 5\n")
    expect result.stdout == """
      wrong 0x1.100p+4 0x1.ffcp+15 inf 1 out-of-range
      wrong -0x1.900p+6 0x0p+0 0x1.000p-24 1 out-of-range
      wrong -0x1.900p+4 0x0p+0 0x1.000p-24 1 1
      wrong -0x1.800p+4 0x1.000p-23 0x1.000p-24 1 exact
      wrong 0x1.000p-1 0x1.6a0p+0 0x1.6a4p+0 1 3

      """
  })
}

test "rounding down, an overflow is the largest float" with scenarios {
  with_tool(() => {
    write_file(
      "results.txt",
      "0x1.344p+2 inf\n0x1.344p+2 65504\n5 inf\n5 65504\n-9 0\n-9 -0x1p-24\n",
    )
    result = run_command("exp10 --judge results.txt --format binary16 --mode down")
    expect (result.exit_code, result.stderr) == (3, "hardround: results 6, wrong 3\n")
    expect result.stdout == """
      wrong 0x1.344p+2 inf 0x1.ffcp+15 1 2
      wrong 0x1.400p+2 inf 0x1.ffcp+15 1 out-of-range
      wrong -0x1.200p+3 -0x1.000p-24 0x0p+0 1 out-of-range

      """
  })
}

test "by default, results are binary64 and ties go to even" with scenarios {
  with_tool(() => {
    write_file(
      "results.txt",
      """
        23 0x1.52d02c7e14af7p+76
        23 0x1.52d02c7e14af6p+76
        22 1e22
        309 0x1.fffffffffffffp+1023
        -400 0

        """,
    )
    result = run_command("exp10 --judge results.txt")
    expect (result.exit_code, result.stderr) == (3, "hardround: results 5, wrong 2\n")
    expect result.stdout == """
      wrong 0x1.7000000000000p+4 0x1.52d02c7e14af7p+76 0x1.52d02c7e14af6p+76 1 tie
      wrong 0x1.3500000000000p+8 0x1.fffffffffffffp+1023 inf 1 out-of-range

      """
  })
}

test "right results print only the summary" with scenarios {
  with_tool(() => {
    expect run_command("exp2 --judge -", "3 8\n3 8\n")
      == CommandResult { exit_code: 0, stderr: "hardround: results 2, wrong 0\n" }
  })
}

test "a bad line is refused, and the wrong results before it aren't printed" with scenarios {
  with_tool(() => {
    write_file(
      "results.txt",
      "# The last result is a binary64 float.\n0 2\n\n1 0x1.5bf0a8b145769p+1\n",
    )
    message = "hardround: line 4: the result isn't inf, nan or exactly a float of the format\n"
    expect run_command("exp --judge results.txt --format binary32")
      == CommandResult { exit_code: 2, stderr: message }
  })
}

test "a carriage return in a comment makes a bad line, unless a newline follows" with scenarios {
  with_tool(() => {
    (log, number) = each(("0 1\n# 50%\r1 2\n", 2), ("# log\r\n0 1\r\n\r\n# end\r", 4))
    message =
      "hardround: line {number}: the comment has a carriage return with no newline after it\n"
    expect run_command("exp --judge -", log) == CommandResult { exit_code: 2, stderr: message }
  })
}

test "lines are counted across the pieces that a long file is read in" with scenarios {
  with_tool(() => {
    long = "0 2\r\n\n#{"-".repeat(1000)}\n".repeat(2500)
    expect run_command("exp --judge -", long).stderr == "hardround: results 2500, wrong 2500\n"
    message = "hardround: line 7501: expected an input and its result\n"
    expect run_command("exp --judge -", "{long}0{each("", "\n")}")
      == CommandResult { exit_code: 2, stderr: message }
  })
}

test "a file that's unreadable or has no results is refused" with scenarios {
  with_tool(() => {
    expect run_command("exp --judge -", each("", "\n", "# 0 1\n \n"))
      == CommandResult { exit_code: 2, stderr: "hardround: the file has no results\n" }
    absent = run_command("exp --judge absent.txt")
    expect (absent.exit_code, absent.stdout) == (2, "") and absent.stderr.contains("no such file")
  })
}

test "inputs that the file lacks follow the wrong results, in the list's order" with scenarios {
  with_tool(() => {
    write_file("results.txt", "-0x1.8f8p+4 0\n-24.015625 0x1p-24\n3 8\n")
    result =
      run_command("exp2 --judge results.txt --format binary16 --from -25 --to -23.97 --bits 7")
    expect (result.exit_code, result.stderr)
      == (3, "hardround: results 3, wrong 1, missing 4, listed 6\n")
    expect result.stdout == """
      wrong -0x1.8f8p+4 0x0p+0 0x1.000p-24 1 7
      missing -0x1.8fcp+4
      missing -0x1.7fcp+4
      missing -0x1.800p+4
      missing -0x1.900p+4

      """
  })
}

test "a file that has the whole list, and is right, passes" with scenarios {
  with_tool(() => {
    write_file("results.txt", "4 2\n2 1\n0x1.44p+1 0x1.58p+0\n")
    result = run_command(
      "log2 --judge results.txt --format bfloat16 --from 2 --to 4 --bits 8 --rounding nearest"
    )
    expect (result.exit_code, result.stderr)
      == (0, "hardround: results 3, wrong 0, missing 0, listed 3\n")
    expect result.stdout == ""
  })
}

const small_search = "exp2 --judge - --format binary16 --from -25 --to -23.97 --bits 7"

test "any one missing input fails the file, whichever section it's in" with scenarios {
  with_tool(() => {
    right = [
      ("-0x1.8fcp+4", "0x1p-24"),
      ("-0x1.8f8p+4", "0x1p-24"),
      ("-0x1.804p+4", "0x1p-24"),
      ("-0x1.7fcp+4", "0x1p-24"),
      ("-0x1.800p+4", "0x1p-24"),
      ("-0x1.900p+4", "0"),
    ]

    // A repeated line keeps the count of results the same.
    lost = each(0..6)
    var lines = right.map(((input, value)) => "{input} {value}")
    lines[lost] = copy lines[(lost + 1) % 6]
    expect run_command("{small_search}{each("", " --exhaustive")}", lines.join("\n"))
      == CommandResult {
        exit_code: 3,
        stdout: "missing {right[lost].0}\n",
        stderr: "hardround: results 6, wrong 0, missing 1, listed 6\n",
      }
  })
}

test "--rounding chooses the search's boundaries, and --mode doesn't" with scenarios {
  with_tool(() => {
    command = "{small_search} --mode {each(Mode.all).name}"
    expect run_command(command, "0 1").stderr.ends_with("wrong 0, missing 6, listed 6\n")
    expect run_command("{command} --rounding directed", "0 1").stdout
      == "missing -0x1.804p+4\nmissing -0x1.7fcp+4\nmissing -0x1.800p+4\n"
  })
}

test "a wrong result outside the list fails a file that lacks nothing" with scenarios {
  with_tool(() => {
    result = run_command("exp --judge - --from 0 --to 0 --bits 9", "-0 1\n1 3\n")
    expect (result.exit_code, result.stderr)
      == (3, "hardround: results 2, wrong 1, missing 0, listed 1\n")
  })
}

test "no log passes a search that lists no input, though the search alone succeeds" with scenarios {
  with_tool(() => {
    // These overflow, vanish, have no logarithm, and have no answer that's hard enough.
    (range, log) = each(
      ("exp --from 1000 --to 2000 --bits 12", "0 1\n"),
      ("exp2 --from -3000 --to -2000 --bits 12", "0 1\n"),
      ("log --from -2 --to 0 --bits 12", "1 0\n"),
      ("exp --format binary16 --from 1 --to 2 --bits 30", "0 1\n"),
    )
    search = "{range}{each("", " --limit 1")}"
    expect run_command(search).exit_code == 0
    expect run_command("{search} --judge -", log) == CommandResult {
      exit_code: 3,
      stderr: "hardround: the search lists no input\n"
        + "hardround: results 1, wrong 0, missing 0, listed 0\n",
    }
  })
}

test "wrong results are still reported when the search lists no input" with scenarios {
  with_tool(() => {
    command = "exp --judge - --format binary16 --from 1 --to 2 --bits 30{each("", " --exhaustive")}"
    expect run_command(command, "0 1\n1 2\n") == CommandResult {
      exit_code: 3,
      stdout: "wrong 0x1.000p+0 0x1.000p+1 0x1.5c0p+1 368 2\n",
      stderr: "hardround: the search lists no input\n"
        + "hardround: results 2, wrong 1, missing 0, listed 0\n",
    }
  })
}

test "part of a search, or a bad one, is refused before anything is judged" with scenarios {
  with_tool(() => {
    expect run_command(
      "exp --judge - {each("--rounding any", "--exhaustive", "--to 1", "--bits 9", "--limit 5")}",
      "0 2",
    ) == refusal("--from is needed")
    expect run_command("exp --judge - --from 1", "0 2") == refusal("--to is needed")
    expect run_command("exp --judge - --from 1 --to 2", "0 2") == refusal("--bits is needed")
    expect run_command("exp --judge - --from 2 --to 1 --bits 9", "0 2")
      == refusal("the format has no float from --from up to --to")
  })
}

test "a file with no results is refused with a search too" with scenarios {
  with_tool(() => {
    expect run_command(small_search, "# Nothing ran.\n")
      == CommandResult { exit_code: 2, stderr: "hardround: the file has no results\n" }
  })
}

const log2_search = "log2 --format binary16 --from 4.5 --to 7.5 --bits 8 --rounding nearest"

test "the options that made a limited list pass its results" with scenarios {
  with_tool(() => {
    write_file("results.txt", "0x1.2f0p+2 0x1.1f4p+1\n0x1.47cp+2 0x1.2dcp+1\n")
    expect run_command("{log2_search} --limit 2 --judge results.txt") == CommandResult {
      exit_code: 0,
      stderr: "hardround: results 2, wrong 0, missing 0, listed 2\n",
    }
  })
}

test "a result beyond the limit is judged, but doesn't stand in for a listed one" with scenarios {
  with_tool(() => {
    write_file(
      "results.txt",
      "0x1.2f0p+2 0x1.1f4p+1\n0x1.5dcp+2 0x1.398p+1\n0x1.6c4p+2 0x1.414p+1\n",
    )
    expect run_command("{log2_search} --limit 3 --judge results.txt") == CommandResult {
      exit_code: 3,
      stdout: "wrong 0x1.6c4p+2 0x1.414p+1 0x1.410p+1 1 9\nmissing 0x1.47cp+2\n",
      stderr: "hardround: results 3, wrong 1, missing 1, listed 3\n",
    }
  })
}

test "exact answers and ties beyond the limit can still be missing" with scenarios {
  with_tool(() => {
    search = "exp10 --from 21.5 --to 1e9 --bits 1 --limit 1{each("", " --exhaustive")}"
    expect run_command("{search} --judge -", "0 1").stdout == """
      missing 0x1.5800000000000p+4
      missing 0x1.6000000000000p+4
      missing 0x1.7000000000000p+4

      """
  })
}

test "an exact answer beyond the limit is listed, whether it's wrong or missing" with scenarios {
  with_tool(() => {
    search = "exp10 --format bfloat16 --from 0.5 --to 5 --bits 7 --limit 1"
    expect run_command("{search} --judge -", "1 10\n2 0x1.92p+6\n") == CommandResult {
      exit_code: 3,
      stdout: "wrong 0x1.00p+1 0x1.92p+6 0x1.90p+6 1 exact\nmissing 0x1.10p-1\nmissing 0x1.80p+1\n",
      stderr: "hardround: results 2, wrong 1, missing 2, listed 4\n",
    }
  })
}

test "the summary counts the listed inputs, whether or not they have results" with scenarios {
  with_tool(() => {
    search = "exp10 --format binary16 --from 1 --to 5 --bits 9 --limit 1"
    expect run_command("{search} --judge -", "1 10\n2 100\n2 100\n0 1\n") == CommandResult {
      exit_code: 3,
      stdout: "missing 0x1.080p+0\nmissing 0x1.800p+1\nmissing 0x1.000p+2\n",
      stderr: "hardround: results 4, wrong 0, missing 3, listed 5\n",
    }

    one_tie = "exp2 --format binary16 --from -25 --to -25 --bits 30"
    expect run_command("{one_tie} --judge -", "# one tie\r\n-25 0\r\n") == CommandResult {
      exit_code: 0,
      stderr: "hardround: results 1, wrong 0, missing 0, listed 1\n",
    }
  })
}

// The range begins at a near miss, and the next is trillions of inputs away.
test "judging doesn't hunt for one near miss beyond the limit" with scenarios {
  with_tool(() => {
    search = "exp --from 0x1.001e6892695eep+0 --to 2 --bits 46 --exhaustive --limit 1"
    expect run_command("{search} --judge -", "0 1").stdout == "missing 0x1.001e6892695eep+0\n"
  })
}
