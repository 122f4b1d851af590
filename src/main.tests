// These tests run the real main on a simulated machine.
import server/scenarios { CommandResult, run_command }

fn with_tool(scene: fn()) { scenarios.run(main, autostart: false, scene) }

test "near misses, exact answers and ties each have a section" with scenarios {
  with_tool(() => {
    result = run_command("exp2 --format binary16 --from -25 --to -23.97 --bits 6")
    expect result.exit_code == 0
    expect result.stdout == """
      # exp2 in binary16, from -0x1.900p+4 to -0x1.7fcp+4, any rounding, at least 6 extra bits
      # Near misses: input nearest down up extra_bits boundary
      near -0x1.8fcp+4 0x1.000p-24 0x0p+0 0x1.000p-24 8 midpoint
      near -0x1.8f8p+4 0x1.000p-24 0x0p+0 0x1.000p-24 7 midpoint
      near -0x1.8f4p+4 0x1.000p-24 0x0p+0 0x1.000p-24 6 midpoint
      near -0x1.8f0p+4 0x1.000p-24 0x0p+0 0x1.000p-24 6 midpoint
      near -0x1.8ecp+4 0x1.000p-24 0x0p+0 0x1.000p-24 6 midpoint
      near -0x1.808p+4 0x1.000p-24 0x0p+0 0x1.000p-24 6 float
      near -0x1.804p+4 0x1.000p-24 0x0p+0 0x1.000p-24 7 float
      near -0x1.7fcp+4 0x1.000p-24 0x1.000p-24 0x1.000p-23 7 float
      # Exact answers: input answer
      exact -0x1.800p+4 0x1.000p-24
      # Exact ties: input nearest down up
      tie -0x1.900p+4 0x0p+0 0x0p+0 0x1.000p-24

      """
  })
}

test "the summary goes to standard error" with scenarios {
  with_tool(() => {
    expect run_command("log --format binary16 --from -0x1p-24 --to 0x1p-23 --bits 1").stderr
      == "hardround: inputs 4, out of range 2, evaluated 4, "
        + "near misses 2, exact answers 0, exact ties 0\n"
  })
}

test "--exhaustive evaluates every input, and prints the same list" with scenarios {
  with_tool(() => {
    arguments = "log --format binary32 --from 3 --to 3.001 --bits 12"
    (filtered, exhaustive) = (run_command(arguments), run_command("{arguments} --exhaustive"))
    expect filtered.stdout == exhaustive.stdout and filtered.stdout.contains("near 0x")
    expect exhaustive.stderr.contains("inputs 4195, out of range 0, evaluated 4195,")
    expect not filtered.stderr.contains("evaluated 4195,")
  })
}

test "the range's ends are rounded inward" with scenarios {
  with_tool(() => {
    expect run_command("exp --format binary16 --from 1.0001 --to 1.0029 --bits 1").stdout
      .contains("from 0x1.004p+0 to 0x1.008p+0")
    expect run_command("exp --format binary16 --from 65000 --to 1e999 --bits 1").stdout
      .contains("to 0x1.ffcp+15")
  })
}

fn refusal(message: Str) -> CommandResult {
  CommandResult { exit_code: 2, stderr: "hardround: {message} (see --help)\n" }
}

test "a bad command line is refused" with scenarios {
  with_tool(() => {
    no_float = refusal("the format has no float from --from up to --to")
    expect run_command("exp --from 2 --to 1 --bits 9") == no_float
    expect run_command("exp --from 0.1 --to 0.1 --bits 9") == no_float
    expect run_command("exp --from 1e400 --to 1e500 --bits 9") == no_float
    expect run_command("exp --from one --to 2 --bits 9")
      == refusal("--from has to be a finite number, in decimal or hexadecimal")
    expect run_command("exp --from 1 --to inf --bits 9")
      == refusal("--to has to be a finite number, in decimal or hexadecimal")
    expect run_command("exp --from 1 --to 2 --bits 0") == refusal("--bits must be at least 1")
  })
}
