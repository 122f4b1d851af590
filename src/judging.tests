// These run the whole program, and judge results without a search.
import server/scenarios { CommandResult, run_command, write_file }
import ./main { with_tool }

test "each wrong result gets a line, in the file's order" with scenarios {
  with_tool(() => {
    write_file(
      "results.txt",
      """
        # expf on the target
        -0x1.65cf3p+6 0x1.edb9cp-130
        -0x1.d2259ap+3 0x1.fa6634p-22

        0x1.2e3554p-6\t0x1.04c40e0000000p+0\r
          0 1
        -0x1.f02a66p+1 0x1.539970p-6
        -0x1.d2259ap+3 0x1.fa6636p-22
        1 0x1.5bf0b0p+1

        """,
    )
    result = run_command("exp --judge results.txt --format binary32")
    expect (result.exit_code, result.stderr) == (3, "hardround: results 7, wrong 3\n")
    expect result.stdout == """
      wrong -0x1.d2259ap+3 0x1.fa6634p-22 0x1.fa6636p-22 1 29
      wrong 0x1.2e3554p-6 0x1.04c40ep+0 0x1.04c40cp+0 1 26
      wrong 0x1.000000p+0 0x1.5bf0b0p+1 0x1.5bf0a8p+1 4 3

      """
  })
}

test "a logarithm's zeros, infinities and nans are judged, from standard input" with scenarios {
  with_tool(() => {
    input = """
      0.5 -0x1.62e42fefa39efp-1
      0.5 -0x1.62e42fefa39f0p-1
      2 0x1.62e42fefa39efp-1
      1 -0
      1 0
      -0 -INF
      -0 nan
      0 -0x1.fffffffffffffp+1023
      -1 -NaN
      -2 -inf
      """
    result = run_command("log --judge - --mode zero", input)
    expect (result.exit_code, result.stderr) == (3, "hardround: results 10, wrong 5\n")
    expect result.stdout == """
      wrong 0x1.0000000000000p-1 -0x1.62e42fefa39f0p-1 -0x1.62e42fefa39efp-1 1 3
      wrong 0x1.0000000000000p+0 -0x0p+0 0x0p+0 0 exact
      wrong 0x0p+0 nan -inf - out-of-range
      wrong 0x0p+0 -0x1.fffffffffffffp+1023 -inf 1 out-of-range
      wrong -0x1.0000000000000p+1 -inf nan - out-of-range

      """
  })
}

test "rounding up, an answer may overflow but never vanishes" with scenarios {
  with_tool(() => {
    write_file(
      "results.txt",
      """
        16 inf
        17 65504
        -100 0
        -100 0x1p-24
        -25 0
        -24 0x1p-23
        0.5 0x1.6ap+0

        """,
    )
    result = run_command("exp2 --judge results.txt --format binary16 --mode up")
    expect (result.exit_code, result.stderr) == (3, "hardround: results 7, wrong 5\n")
    expect result.stdout == """
      wrong 0x1.100p+4 0x1.ffcp+15 inf 1 out-of-range
      wrong -0x1.900p+6 0x0p+0 0x1.000p-24 1 out-of-range
      wrong -0x1.900p+4 0x0p+0 0x1.000p-24 1 1
      wrong -0x1.800p+4 0x1.000p-23 0x1.000p-24 1 exact
      wrong 0x1.000p-1 0x1.6a0p+0 0x1.6a4p+0 1 3

      """
  })
}

test "rounding down, an overflow is the largest float" with scenarios {
  with_tool(() => {
    write_file(
      "results.txt",
      "0x1.344p+2 inf\n0x1.344p+2 65504\n5 inf\n5 65504\n-9 0\n-9 -0x1p-24\n",
    )
    result = run_command("exp10 --judge results.txt --format binary16 --mode down")
    expect (result.exit_code, result.stderr) == (3, "hardround: results 6, wrong 3\n")
    expect result.stdout == """
      wrong 0x1.344p+2 inf 0x1.ffcp+15 1 2
      wrong 0x1.400p+2 inf 0x1.ffcp+15 1 out-of-range
      wrong -0x1.200p+3 -0x1.000p-24 0x0p+0 1 out-of-range

      """
  })
}

test "by default, results are binary64 and ties go to even" with scenarios {
  with_tool(() => {
    write_file(
      "results.txt",
      """
        23 0x1.52d02c7e14af7p+76
        23 0x1.52d02c7e14af6p+76
        22 1e22
        309 0x1.fffffffffffffp+1023
        -400 0

        """,
    )
    result = run_command("exp10 --judge results.txt")
    expect (result.exit_code, result.stderr) == (3, "hardround: results 5, wrong 2\n")
    expect result.stdout == """
      wrong 0x1.7000000000000p+4 0x1.52d02c7e14af7p+76 0x1.52d02c7e14af6p+76 1 tie
      wrong 0x1.3500000000000p+8 0x1.fffffffffffffp+1023 inf 1 out-of-range

      """
  })
}

test "right results print only the summary" with scenarios {
  with_tool(() => {
    expect run_command("exp2 --judge -", "3 8\n3 8\n")
      == CommandResult { exit_code: 0, stderr: "hardround: results 2, wrong 0\n" }
  })
}

test "a bad line is refused, and the wrong results before it aren't printed" with scenarios {
  with_tool(() => {
    write_file(
      "results.txt",
      "# The last result is a binary64 float.\n0 2\n\n1 0x1.5bf0a8b145769p+1\n",
    )
    message = "hardround: line 4: the result isn't inf, nan or exactly a float of the format\n"
    expect run_command("exp --judge results.txt --format binary32")
      == CommandResult { exit_code: 2, stderr: message }
  })
}

test "a carriage return in a comment makes a bad line, unless a newline follows" with scenarios {
  with_tool(() => {
    (log, number) = each(("0 1\n# 50%\r1 2\n", 2), ("# log\r\n0 1\r\n\r\n# end\r", 4))
    message =
      "hardround: line {number}: the comment has a carriage return with no newline after it\n"
    expect run_command("exp --judge -", log) == CommandResult { exit_code: 2, stderr: message }
  })
}

test "lines are counted across the pieces that a long file is read in" with scenarios {
  with_tool(() => {
    long = "0 2\r\n\n#{"-".repeat(1000)}\n".repeat(2500)
    expect run_command("exp --judge -", long).stderr == "hardround: results 2500, wrong 2500\n"
    message = "hardround: line 7501: expected an input and its result\n"
    expect run_command("exp --judge -", "{long}0{each("", "\n")}")
      == CommandResult { exit_code: 2, stderr: message }
  })
}

test "a file that's unreadable or has no results is refused" with scenarios {
  with_tool(() => {
    expect run_command("exp --judge -", each("", "\n", "# 0 1\n \n"))
      == CommandResult { exit_code: 2, stderr: "hardround: the file has no results\n" }
    absent = run_command("exp --judge absent.txt")
    expect (absent.exit_code, absent.stdout) == (2, "") and absent.stderr.contains("no such file")
  })
}
