// Carries out `--judge`: reads a file of results, and prints the verdict on them.
import io
import streams
import system
import ./case_list { Part, Search }
import ./coverage { Coverage }
import ./exit { Exit }
import ./formats { Format }
import ./judge { Judge }
import ./near_misses { Inputs }
import ./results { BadLine }
import ./verdict { Verdict }

// Wrong results are written this many at a time.
const lines_per_write = 1024

fn read_results(judge: Judge, file: Path?, keeps_inputs: Bool) -> Verdict {
  var input = io.reader_or_stdin(file), lines = streams.LineReader.new_batching(system.no_limit)
  var verdict = Verdict.new(judge, keeps_inputs), lines_before = 0
  while lines.next(() => input.next()) {
    verdict.add(results.parse(judge.format, lines.line_with_ending(), lines_before))
    lines_before = lines.number
  }

  verdict
}

fn missing_lines(format: Format, inputs: [Int]) -> Text {
  inputs.map(input => "missing {format.hex(input)}\n").join("")
}

fn print_missing(verdict: Verdict, search: Search) -> Coverage {
  format = search.query.format
  (list, all) = search.run(:to_limit, Coverage {}, (edit so_far: Coverage, part: Part<Inputs>) => {
    near_misses = so_far.add(verdict, part)
    if not near_misses.is_empty() { io.write_stdout(missing_lines(format, near_misses)) }
  })

  io.write_stdout(missing_lines(format, coverage.lacking(verdict, list.exact_answers + list.ties)))
  all
}

fn print_verdict(verdict: Verdict, search: Search?) -> Exit {
  for mistakes in verdict.mistakes.chunks(lines_per_write) {
    io.write_stdout(mistakes.map(mistake => mistake.line(verdict.judge.format)).join(""))
  }

  coverage = search.map(given => print_missing(verdict, given))
  exit = verdict.exit(coverage)
  if exit is :nothing_listed { io.print_error("hardround: the search lists no input") }
  io.print_error("hardround: {verdict.summary(coverage)}")
  exit
}

pub fn judge_file(judge: Judge, file: Path?, search: Search?) -> Exit {
  verdict = read_results(judge, file, keeps_inputs: search is not none) catch e {
    return match e {
      BadLine(bad) => Exit.file_refused.because("line {bad.number}: {bad.problem.message}")
      else => Exit.file_refused.because("the results can't be read: {e}")
    }
  }

  if verdict.result_count == 0 { return Exit.file_refused.because("the file has no results") }

  print_verdict(verdict, search) catch e {
    Exit.output_lost.because("the report is incomplete: {e}")
  }
}
