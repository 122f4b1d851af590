// These run the whole program, on good and bad command lines.
import server/scenarios { CommandResult, run_command, write_file }
import ./main { with_tool }

fn refusal(message: Str) -> CommandResult {
  CommandResult { exit_code: 2, stderr: "hardround: {message} (see --help)\n" }
}

test "the range's ends are rounded inward" with scenarios {
  with_tool(() => {
    expect run_command("exp --format binary16 --from 1.0001 --to 1.0029 --bits 1").stdout
      .contains("from 0x1.004p+0 to 0x1.008p+0")
    expect run_command("exp --format binary16 --from 65000 --to 1e999 --bits 1").stdout
      .contains("to 0x1.ffcp+15")
  })
}

test "a bad command line is refused" with scenarios {
  with_tool(() => {
    no_float = refusal("the format has no float from --from up to --to")
    expect run_command("exp --from 2 --to 1 --bits 9") == no_float
    expect run_command("exp --from 0.1 --to 0.1 --bits 9") == no_float
    expect run_command("exp --format binary32 --from 0.1 --to 0.1 --bits 9") == no_float
    expect run_command("exp --from 1e400 --to 1e500 --bits 9") == no_float
    expect run_command("exp --from one --to 2 --bits 9")
      == refusal("--from has to be a finite number, in decimal or hexadecimal")
    expect run_command("exp --from 1 --to inf --bits 9")
      == refusal("--to has to be a finite number, in decimal or hexadecimal")
    expect run_command("exp --from 1 --to 2 --bits 0") == refusal("--bits must be at least 1")
    expect run_command("exp") == refusal("--from is needed")
    expect run_command("exp --from 1 --bits 9") == refusal("--to is needed")
    expect run_command("exp --from 1 --to 2") == refusal("--bits is needed")
    expect run_command("exp --from 1 --to 1 --bits 9 --mode nearest")
      == refusal("--mode needs --judge")
  })
}

test "a second log or range is refused, and doesn't replace the first" with scenarios {
  with_tool(() => {
    write_file("bad.txt", "1 2\n")
    write_file("good.txt", "0 1\n")
    expect run_command("exp --judge {each("bad.txt", "absent.txt", "-")} --judge good.txt")
      == refusal("--judge was given twice")
    expect run_command("exp --format binary16 --from 1 --to 2 --from 3 --to 4 --bits 12")
      == refusal("--from was given twice")
  })
}

test "no option takes a value twice, even the same one, however it's spelled" with scenarios {
  with_tool(() => {
    options = [
      ("--format", "binary64"),
      ("--from", "0"),
      ("--to", "0"),
      ("--bits", "12"),
      ("--rounding", "any"),
      ("--limit", "1"),
      ("--judge", "-"),
      ("--mode", "nearest"),
    ]

    gap = each(" ", "=")
    once = "exp {options.map(((name, value)) => "{name}{gap}{value}").join(" ")}"
    expect run_command(once, "0 1").exit_code == 0
    for (name, value) in options {
      for again in ["{name} {value}", "{name}={value}"] {
        expect run_command("{once} {again}", "0 1") == refusal("{name} was given twice")
      }
    }
  })
}

test "--exhaustive may be repeated" with scenarios {
  with_tool(() => {
    command = "log --format binary32 --from 3 --to 3.001 --bits 12 --exhaustive"
    twice = run_command("{command} --exhaustive")
    expect twice.exit_code == 0 and twice == run_command(command)
  })
}

test "a limit is read as --bits is" with scenarios {
  with_tool(() => {
    command = "exp --from 1 --to 2"
    expect run_command("{command} --bits 12 --limit 0") == refusal("--limit must be at least 1")
    bad = each("-1", "1.5", "1e3", "0x10", "many", "9223372036854775808")
    for_bits = run_command("{command} --bits {bad}")
    expect run_command("{command} --bits 12 --limit {bad}")
      == CommandResult { exit_code: 2, stderr: for_bits.stderr.replace("--bits", "--limit") }
  })
}

test "part of a search, or a bad one, is refused before anything is judged" with scenarios {
  with_tool(() => {
    expect run_command(
      "exp --judge - {each("--rounding any", "--exhaustive", "--to 1", "--bits 9", "--limit 5")}",
      "0 2",
    ) == refusal("--from is needed")
    expect run_command("exp --judge - --from 1", "0 2") == refusal("--to is needed")
    expect run_command("exp --judge - --from 1 --to 2", "0 2") == refusal("--bits is needed")
    expect run_command("exp --judge - --from 2 --to 1 --bits 9", "0 2")
      == refusal("the format has no float from --from up to --to")
  })
}
