import cli
import cores
import io
import ./cases { MinBits, Query, Rounding }
import ./formats { Format }
import ./functions { Function }
import ./literal
import ./planner { Method }
import ./report { Report }
import ./search
import ./span { Span }

// Starting the other cores takes longer than evaluating this many inputs.
const inputs_for_one_core = 256

// Lists the inputs whose exponential or logarithm is hardest to round.
data Options {
  function: Function,
  format: Format = :binary64,
  from: Text,                 // the lowest input, such as 1.5, -2e-3 or 0x1.8p+0
  to: Text,                   // the highest input
  bits: MinBits,              // list answers that need at least N extra bits
  rounding: Rounding = :any,  // whose boundaries count
  exhaustive: Bool,           // skip nothing, and check each input individually
}

Options is cli.Cli {
  function as "FUNCTION",
  format as "--format",
  from as "--from X",
  to as "--to X",
  bits as "--bits N",
  rounding as "--rounding"
}

table RangeError | message: LogLine {
  bad_from       | "--from has to be a finite number, in decimal or hexadecimal"
  bad_to         | "--to has to be a finite number, in decimal or hexadecimal"
  empty          | "the format has no float from --from up to --to"
}

fn Options.range(self) -> Span {
  from = literal.parse(@format, @from) else fail RangeError.bad_from
  to = literal.parse(@format, @to) else fail RangeError.bad_to
  if from.up > to.down { fail RangeError.empty }
  Span { first: from.up, last: to.down }
}

fn print_cases(query: Query, range: Span, method: Method) {
  if range.size() <= inputs_for_one_core { cores.at_most(1) }
  empty = Report.new(query, range)
  io.write_stdout(empty.opening())
  report = search.fold(query, method, range, empty, (edit so_far, findings) => {
    so_far.add(findings)
    lines = findings.near_misses.bytes()
    if not lines.is_empty() { io.write_stdout(lines) }
  })

  io.write_stdout(report.closing())
  io.print_error("hardround: {report.summary()}")
}

fn main() -> u8 {
  options = cli.read<Options>("hardround") catch e { return cli.report(e) }
  range = options.range() catch e { return cli.report(cli.invalid("hardround", e.message)) }
  query = Query {
    function: options.function,
    format: options.format,
    rounding: options.rounding,
    min_bits: options.bits,
  }

  print_cases(query, range, if options.exhaustive { :exhaustive } else { :filtered }) catch e {
    return io.report(1, "hardround: the list is incomplete: {e}")
  }

  0
}
