// These run the whole program with `--limit`, first to print a list and then to judge results.
import server/scenarios { CommandResult, run_command, write_file }
import ./main { with_tool }

const log2_search = "log2 --format binary16 --from 4.5 --to 7.5 --bits 8 --rounding nearest"

test "a limit ends a list of trillions, and says that there were more" with scenarios {
  with_tool(() => {
    result = run_command("exp --from 1 --to 2 --bits 12 --limit 3{each("", " --exhaustive")}")
    expect result.exit_code == 0 and result.stderr.contains("near misses 3,")
    expect result.stderr.contains("inputs 4503599627370497, out of range 0,")
    expect result.stdout == """
      # exp in binary64, from 0x1.0000000000000p+0 to 0x1.0000000000000p+1, any rounding, at least 12 extra bits
      # Near misses: input nearest down up extra_bits boundary
      near 0x1.000000000007bp+0 0x1.5bf0a8b145810p+1 0x1.5bf0a8b145810p+1 0x1.5bf0a8b145811p+1 13 midpoint
      near 0x1.000000000024cp+0 0x1.5bf0a8b145a89p+1 0x1.5bf0a8b145a88p+1 0x1.5bf0a8b145a89p+1 12 midpoint
      near 0x1.0000000000464p+0 0x1.5bf0a8b145d61p+1 0x1.5bf0a8b145d60p+1 0x1.5bf0a8b145d61p+1 14 float
      # More near misses were left out
      # Exact answers: input answer
      # Exact ties: input nearest down up

      """
  })
}

test "a list that just fits its limit is unchanged, and one more near miss is marked"
    with scenarios {
  with_tool(() => {
    command = "exp --format binary16 --from 1 --to 100 --bits 11 --rounding nearest"
    (six, five) = (run_command("{command} --limit 6"), run_command("{command} --limit 5"))
    expect six == run_command(command) and six == run_command("{command} --limit {Int.max_value()}")
    expect six.exit_code == 0 and six.stderr.contains("near misses 6,")
    expect six.stdout == """
      # exp in binary16, from 0x1.000p+0 to 0x1.900p+6, nearest rounding, at least 11 extra bits
      # Near misses: input nearest down up extra_bits boundary
      near 0x1.904p+0 0x1.31cp+2 0x1.318p+2 0x1.31cp+2 11 midpoint
      near 0x1.c0cp+0 0x1.718p+2 0x1.714p+2 0x1.718p+2 11 midpoint
      near 0x1.e14p+0 0x1.a38p+2 0x1.a34p+2 0x1.a38p+2 11 midpoint
      near 0x1.50cp+2 0x1.81cp+7 0x1.818p+7 0x1.81cp+7 11 midpoint
      near 0x1.d60p+2 0x1.82cp+10 0x1.828p+10 0x1.82cp+10 11 midpoint
      near 0x1.5f0p+3 0x1.c58p+15 0x1.c54p+15 0x1.c58p+15 12 midpoint
      # Exact answers: input answer
      # Exact ties: input nearest down up

      """
    expect five.exit_code == 0 and five.stderr.contains("inputs 6721, out of range 3253,")
    sixth = "near 0x1.5f0p+3 0x1.c58p+15 0x1.c54p+15 0x1.c58p+15 12 midpoint"
    expect five.stdout == six.stdout.replace(sixth, "# More near misses were left out")
  })
}

test "an exhaustive search has a limit too" with scenarios {
  with_tool(() => {
    search = "log --format binary16 --from 1 --to 1000 --bits 10 --rounding directed"
    result = run_command("{search} --limit 2 --exhaustive")
    expect result.exit_code == 0 and result.stderr.contains("near misses 2,")
    expect result.stdout == """
      # log in binary16, from 0x1.000p+0 to 0x1.f40p+9, directed rounding, at least 10 extra bits
      # Near misses: input nearest down up extra_bits boundary
      near 0x1.004p+0 0x1.ffcp-11 0x1.ffcp-11 0x1.000p-10 11 float
      near 0x1.b94p+0 0x1.16cp-1 0x1.16cp-1 0x1.170p-1 10 float
      # More near misses were left out
      # Exact answers: input answer
      exact 0x1.000p+0 0x0p+0
      # Exact ties: input nearest down up

      """
  })
}

test "exact answers and ties beyond the limit are still listed" with scenarios {
  with_tool(() => {
    result = run_command("exp10 --from 21.5 --to 1e9 --bits 3 --limit 1{each("", " --exhaustive")}")
    expect result.stderr.ends_with("near misses 1, exact answers 1, exact ties 1\n")
    expect result.stdout.lines()[3..] == [
      "# More near misses were left out",
      "# Exact answers: input answer",
      "exact 0x1.6000000000000p+4 0x1.0f0cf064dd592p+73",
      "# Exact ties: input nearest down up",
      "tie 0x1.7000000000000p+4 0x1.52d02c7e14af6p+76 0x1.52d02c7e14af6p+76 0x1.52d02c7e14af7p+76",
    ]
  })
}

test "a limited list has its exact answers and ties, in a range that goes on to overflow"
    with scenarios {
  with_tool(() => {
    result = run_command("exp10 --from 20.5 --to 400 --bits 12 --limit 1")
    expect result.exit_code == 0
    expect result.stdout == """
      # exp10 in binary64, from 0x1.4800000000000p+4 to 0x1.9000000000000p+8, any rounding, at least 12 extra bits
      # Near misses: input nearest down up extra_bits boundary
      near 0x1.48000000000b1p+4 0x1.1248ab5bf0842p+68 0x1.1248ab5bf0842p+68 0x1.1248ab5bf0843p+68 14 midpoint
      # More near misses were left out
      # Exact answers: input answer
      exact 0x1.5000000000000p+4 0x1.b1ae4d6e2ef50p+69
      exact 0x1.6000000000000p+4 0x1.0f0cf064dd592p+73
      # Exact ties: input nearest down up
      tie 0x1.7000000000000p+4 0x1.52d02c7e14af6p+76 0x1.52d02c7e14af6p+76 0x1.52d02c7e14af7p+76

      """
  })
}

test "the options that made a limited list pass its results" with scenarios {
  with_tool(() => {
    write_file("results.txt", "0x1.2f0p+2 0x1.1f4p+1\n0x1.47cp+2 0x1.2dcp+1\n")
    expect run_command("{log2_search} --limit 2 --judge results.txt") == CommandResult {
      exit_code: 0,
      stderr: "hardround: results 2, wrong 0, missing 0, listed 2\n",
    }
  })
}

test "a result beyond the limit is judged, but doesn't stand in for a listed one" with scenarios {
  with_tool(() => {
    write_file(
      "results.txt",
      "0x1.2f0p+2 0x1.1f4p+1\n0x1.5dcp+2 0x1.398p+1\n0x1.6c4p+2 0x1.414p+1\n",
    )
    expect run_command("{log2_search} --limit 3 --judge results.txt") == CommandResult {
      exit_code: 3,
      stdout: "wrong 0x1.6c4p+2 0x1.414p+1 0x1.410p+1 1 9\nmissing 0x1.47cp+2\n",
      stderr: "hardround: results 3, wrong 1, missing 1, listed 3\n",
    }
  })
}

test "exact answers and ties beyond the limit can still be missing" with scenarios {
  with_tool(() => {
    search = "exp10 --from 21.5 --to 1e9 --bits 1 --limit 1{each("", " --exhaustive")}"
    expect run_command("{search} --judge -", "0 1").stdout == """
      missing 0x1.5800000000000p+4
      missing 0x1.6000000000000p+4
      missing 0x1.7000000000000p+4

      """
  })
}

test "an exact answer beyond the limit is listed, whether it's wrong or missing" with scenarios {
  with_tool(() => {
    search = "exp10 --format bfloat16 --from 0.5 --to 5 --bits 7 --limit 1"
    expect run_command("{search} --judge -", "1 10\n2 0x1.92p+6\n") == CommandResult {
      exit_code: 3,
      stdout: "wrong 0x1.00p+1 0x1.92p+6 0x1.90p+6 1 exact\nmissing 0x1.10p-1\nmissing 0x1.80p+1\n",
      stderr: "hardround: results 2, wrong 1, missing 2, listed 4\n",
    }
  })
}

// The range begins at a near miss, and the next is trillions of inputs away.
test "judging doesn't hunt for one near miss beyond the limit" with scenarios {
  with_tool(() => {
    search = "exp --from 0x1.001e6892695eep+0 --to 2 --bits 46 --exhaustive --limit 1"
    expect run_command("{search} --judge -", "0 1").stdout == "missing 0x1.001e6892695eep+0\n"
  })
}
