import cli
import cores
import io
import streams
import system
import ./case_list { Part, Search }
import ./cases { MinBits, Query, Rounding }
import ./coverage { Coverage }
import ./formats { Format }
import ./functions { Function }
import ./judge { Judge, Mode }
import ./literal
import ./lines { Lines }
import ./near_misses { Inputs }
import ./quota { Limit }
import ./report
import ./results { BadLine }
import ./span { Span }
import ./verdict { Verdict }

// Starting the other cores takes longer than evaluating this many inputs.
const inputs_for_one_core = 256

// Wrong results are written this many at a time.
const lines_per_write = 1024

// Lists the inputs whose exponential or logarithm is hardest to round, or judges a routine's
// results.
data Options {
  function: Function,
  format: Format = :binary64,
  from: Text?,             // the lowest input to search, such as 1.5, -2e-3 or 0x1.8p+0
  to: Text?,               // the highest input to search
  bits: MinBits?,          // list answers that need at least N extra bits
  rounding: Rounding?,     // whose boundaries count, by default any
  limit: Limit?,           // list only the first N near misses
  exhaustive: Bool,        // skip nothing, and check each input individually
  judge: cli.FileOrDash?,  // judge the lines of inputs and results in FILE
  mode: Mode?,             // how the judged routine should round, by default nearest
}

Options is cli.Cli {
  function as "FUNCTION",
  format as "--format",
  from as "--from X",
  to as "--to X",
  bits as "--bits N",
  rounding as "--rounding",
  limit as "--limit N",
  judge as "--judge FILE",
  mode as "--mode"
}

table UsageError | message: LogLine {
  no_from        | "--from is needed"
  no_to          | "--to is needed"
  no_bits        | "--bits is needed"
  bad_from       | "--from has to be a finite number, in decimal or hexadecimal"
  bad_to         | "--to has to be a finite number, in decimal or hexadecimal"
  empty          | "the format has no float from --from up to --to"
  mode_alone     | "--mode needs --judge"
}

fn Options.has_search(self) -> Bool {
  (@from, @to, @bits, @rounding, @limit, @exhaustive) != (none, none, none, none, none, false)
}

fn Options.search(self) -> Search {
  from_text = @from else fail UsageError.no_from
  to_text = @to else fail UsageError.no_to
  min_bits = @bits else fail UsageError.no_bits
  from = literal.parse(@format, from_text) else fail UsageError.bad_from
  to = literal.parse(@format, to_text) else fail UsageError.bad_to
  if from.up > to.down { fail UsageError.empty }
  Search {
    query: Query { function: @function, format: @format, rounding: @rounding else :any, min_bits },
    range: Span { first: from.up, last: to.down },
    method: if @exhaustive { :exhaustive } else { :filtered },
    limit: @limit,
  }
}

fn print_cases(search: Search) {
  if search.range.size() <= inputs_for_one_core { cores.at_most(1) }
  io.write_stdout(report.opening(search))
  (list, _) = search.run(:past_limit, (), (edit _: (), part: Part<Lines>) => {
    if part.near_misses.count() > 0 { io.write_stdout(part.near_misses.bytes()) }
  })

  io.write_stdout(report.closing(search.query.format, list))
  io.print_error("hardround: {report.summary(search.range, list)}")
}

fn read_results(judge: Judge, file: Path?, keeps_inputs: Bool) -> Verdict {
  var input = io.reader_or_stdin(file), lines = streams.LineReader.new_batching(system.no_limit)
  var verdict = Verdict.new(judge, keeps_inputs), lines_before = 0
  while lines.next(() => input.next()) {
    verdict.add(results.parse(judge.format, lines.line_with_ending(), lines_before))
    lines_before = lines.number
  }

  verdict
}

fn missing_lines(format: Format, inputs: [Int]) -> Text {
  inputs.map(input => "missing {format.hex(input)}\n").join("")
}

fn print_missing(verdict: Verdict, search: Search) -> Coverage {
  format = search.query.format
  (list, all) = search.run(:to_limit, Coverage {}, (edit so_far: Coverage, part: Part<Inputs>) => {
    near_misses = so_far.add(verdict, part)
    if not near_misses.is_empty() { io.write_stdout(missing_lines(format, near_misses)) }
  })

  io.write_stdout(missing_lines(format, coverage.lacking(verdict, list.exact_answers + list.ties)))
  all
}

// Returns the exit code.
fn print_verdict(verdict: Verdict, wanted: Search?) -> u8 {
  for mistakes in verdict.mistakes.chunks(lines_per_write) {
    io.write_stdout(mistakes.map(mistake => mistake.line(verdict.judge.format)).join(""))
  }

  coverage = wanted.map(given => print_missing(verdict, given))
  if coverage?.listed == 0 { io.print_error("hardround: the search lists no input") }
  io.print_error("hardround: {verdict.summary(coverage)}")
  verdict.exit_code(coverage)
}

fn judge_file(judge: Judge, file: Path?, wanted: Search?) -> u8 {
  verdict = read_results(judge, file, keeps_inputs: wanted is not none) catch e {
    return match e {
      BadLine(bad) => io.report(2, "hardround: line {bad.number}: {bad.problem.message}")
      else => io.report(2, "hardround: the results can't be read: {e}")
    }
  }

  if verdict.result_count == 0 { return io.report(2, "hardround: the file has no results") }
  print_verdict(verdict, wanted) catch e {
    io.report(1, "hardround: the report is incomplete: {e}")
  }
}

fn run(options: Options) -> u8 fails UsageError {
  if options.judge is some(file) {
    mode = options.mode else :nearest
    judge = Judge { function: options.function, format: options.format, mode }
    return judge_file(
      judge,
      file.path(),
      if options.has_search() { options.search() } else { none },
    )
  }

  if options.mode is not none { fail UsageError.mode_alone }
  wanted = options.search()
  print_cases(wanted) catch e {
    return io.report(1, "hardround: the list is incomplete: {e}")
  }

  0
}

fn main() -> u8 {
  options = cli.read<Options>("hardround", reject_repeats: true) catch e { return cli.report(e) }
  run(options) catch e { cli.report(cli.invalid("hardround", e.message)) }
}
