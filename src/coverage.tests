// These run the whole program, and judge results with a search.
import server/scenarios { CommandResult, run_command, write_file }
import ./judge { Mode }
import ./main { with_tool }

const small_search = "exp2 --judge - --format binary16 --from -25 --to -23.97 --bits 7"

test "inputs that the file lacks follow the wrong results, in the list's order" with scenarios {
  with_tool(() => {
    write_file("results.txt", "-0x1.8f8p+4 0\n-24.015625 0x1p-24\n3 8\n")
    result =
      run_command("exp2 --judge results.txt --format binary16 --from -25 --to -23.97 --bits 7")
    expect (result.exit_code, result.stderr)
      == (3, "hardround: results 3, wrong 1, missing 4, listed 6\n")
    expect result.stdout == """
      wrong -0x1.8f8p+4 0x0p+0 0x1.000p-24 1 7
      missing -0x1.8fcp+4
      missing -0x1.7fcp+4
      missing -0x1.800p+4
      missing -0x1.900p+4

      """
  })
}

test "a file that has the whole list, and is right, passes" with scenarios {
  with_tool(() => {
    write_file("results.txt", "4 2\n2 1\n0x1.44p+1 0x1.58p+0\n")
    result = run_command(
      "log2 --judge results.txt --format bfloat16 --from 2 --to 4 --bits 8 --rounding nearest"
    )
    expect (result.exit_code, result.stderr)
      == (0, "hardround: results 3, wrong 0, missing 0, listed 3\n")
    expect result.stdout == ""
  })
}

test "any one missing input fails the file, whichever section it's in" with scenarios {
  with_tool(() => {
    right = [
      ("-0x1.8fcp+4", "0x1p-24"),
      ("-0x1.8f8p+4", "0x1p-24"),
      ("-0x1.804p+4", "0x1p-24"),
      ("-0x1.7fcp+4", "0x1p-24"),
      ("-0x1.800p+4", "0x1p-24"),
      ("-0x1.900p+4", "0"),
    ]

    // A repeated line keeps the count of results the same.
    lost = each(0..6)
    var lines = right.map(((input, value)) => "{input} {value}")
    lines[lost] = copy lines[(lost + 1) % 6]
    expect run_command("{small_search}{each("", " --exhaustive")}", lines.join("\n"))
      == CommandResult {
        exit_code: 3,
        stdout: "missing {right[lost].0}\n",
        stderr: "hardround: results 6, wrong 0, missing 1, listed 6\n",
      }
  })
}

test "--rounding chooses the search's boundaries, and --mode doesn't" with scenarios {
  with_tool(() => {
    command = "{small_search} --mode {each(Mode.all).name}"
    expect run_command(command, "0 1").stderr.ends_with("wrong 0, missing 6, listed 6\n")
    expect run_command("{command} --rounding directed", "0 1").stdout
      == "missing -0x1.804p+4\nmissing -0x1.7fcp+4\nmissing -0x1.800p+4\n"
  })
}

test "a wrong result outside the list fails a file that lacks nothing" with scenarios {
  with_tool(() => {
    result = run_command("exp --judge - --from 0 --to 0 --bits 9", "-0 1\n1 3\n")
    expect (result.exit_code, result.stderr)
      == (3, "hardround: results 2, wrong 1, missing 0, listed 1\n")
  })
}

test "no log passes a search that lists no input, though the search alone succeeds" with scenarios {
  with_tool(() => {
    // These overflow, vanish, have no logarithm, and have no answer that's hard enough.
    (range, log) = each(
      ("exp --from 1000 --to 2000 --bits 12", "0 1\n"),
      ("exp2 --from -3000 --to -2000 --bits 12", "0 1\n"),
      ("log --from -2 --to 0 --bits 12", "1 0\n"),
      ("exp --format binary16 --from 1 --to 2 --bits 30", "0 1\n"),
    )
    search = "{range}{each("", " --limit 1")}"
    expect run_command(search).exit_code == 0
    expect run_command("{search} --judge -", log) == CommandResult {
      exit_code: 3,
      stderr: "hardround: the search lists no input\n"
        + "hardround: results 1, wrong 0, missing 0, listed 0\n",
    }
  })
}

test "wrong results are still reported when the search lists no input" with scenarios {
  with_tool(() => {
    command = "exp --judge - --format binary16 --from 1 --to 2 --bits 30{each("", " --exhaustive")}"
    expect run_command(command, "0 1\n1 2\n") == CommandResult {
      exit_code: 3,
      stdout: "wrong 0x1.000p+0 0x1.000p+1 0x1.5c0p+1 368 2\n",
      stderr: "hardround: the search lists no input\n"
        + "hardround: results 2, wrong 1, missing 0, listed 0\n",
    }
  })
}

test "a file with no results is refused with a search too" with scenarios {
  with_tool(() => {
    expect run_command(small_search, "# Nothing ran.\n")
      == CommandResult { exit_code: 2, stderr: "hardround: the file has no results\n" }
  })
}

test "the summary counts the listed inputs, whether or not they have results" with scenarios {
  with_tool(() => {
    search = "exp10 --format binary16 --from 1 --to 5 --bits 9 --limit 1"
    expect run_command("{search} --judge -", "1 10\n2 100\n2 100\n0 1\n") == CommandResult {
      exit_code: 3,
      stdout: "missing 0x1.080p+0\nmissing 0x1.800p+1\nmissing 0x1.000p+2\n",
      stderr: "hardround: results 4, wrong 0, missing 3, listed 5\n",
    }

    one_tie = "exp2 --format binary16 --from -25 --to -25 --bits 30"
    expect run_command("{one_tie} --judge -", "# one tie\r\n-25 0\r\n") == CommandResult {
      exit_code: 0,
      stderr: "hardround: results 1, wrong 0, missing 0, listed 1\n",
    }
  })
}
