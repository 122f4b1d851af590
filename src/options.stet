// Defines the command line, and checks that its options make sense together.
import cli
import ./case_list { Search }
import ./cases { MinBits, Query, Rounding }
import ./formats { Format }
import ./functions { Function }
import ./judge { Judge, Mode }
import ./literal
import ./quota { Limit }
import ./span { Span }

pub type Command = list(Search) | judge(Judge, file: cli.FileOrDash, Search?)

// Lists the inputs whose exponential or logarithm is hardest to round, or judges a routine's
// results.
data Options {
  function: Function,
  format: Format = :binary64,
  from: Text?,             // the lowest input to search, such as 1.5, -2e-3 or 0x1.8p+0
  to: Text?,               // the highest input to search
  bits: MinBits?,          // list answers that need at least N extra bits
  rounding: Rounding?,     // whose boundaries count, by default any
  limit: Limit?,           // list only the first N near misses
  exhaustive: Bool,        // skip nothing, and check each input individually
  judge: cli.FileOrDash?,  // judge the lines of inputs and results in FILE
  mode: Mode?,             // how the judged routine should round, by default nearest
}

Options is cli.Cli {
  function as "FUNCTION",
  format as "--format",
  from as "--from X",
  to as "--to X",
  bits as "--bits N",
  rounding as "--rounding",
  limit as "--limit N",
  judge as "--judge FILE",
  mode as "--mode"
}

table UsageError | message: LogLine {
  no_from        | "--from is needed"
  no_to          | "--to is needed"
  no_bits        | "--bits is needed"
  bad_from       | "--from has to be a finite number, in decimal or hexadecimal"
  bad_to         | "--to has to be a finite number, in decimal or hexadecimal"
  empty          | "the format has no float from --from up to --to"
  mode_alone     | "--mode needs --judge"
}

// Fails if the command line is bad, or asks for the help. `cli.report` handles both.
pub fn read_command() -> Command fails cli.Error {
  options = cli.read<Options>("hardround", reject_repeats: true)
  options.command() catch e { fail cli.invalid("hardround", e.message) }
}

fn Options.command(self) -> Command {
  if @judge is some(file) {
    judge = Judge { function: @function, format: @format, mode: @mode else :nearest }
    return :judge(judge, file, if @has_search_option() { @search() } else { none })
  }

  if @mode is not none { fail UsageError.mode_alone }
  :list(@search())
}

// Any one of these asks for a search, so that part of a search is refused and not ignored.
fn Options.has_search_option(self) -> Bool {
  @from is not none
    or @to is not none
    or @bits is not none
    or @rounding is not none
    or @limit is not none
    or @exhaustive
}

fn Options.search(self) -> Search {
  from_text = @from else fail UsageError.no_from
  to_text = @to else fail UsageError.no_to
  min_bits = @bits else fail UsageError.no_bits
  from = literal.parse(@format, from_text) else fail UsageError.bad_from
  to = literal.parse(@format, to_text) else fail UsageError.bad_to
  if from.up > to.down { fail UsageError.empty }
  Search {
    query: Query { function: @function, format: @format, rounding: @rounding else :any, min_bits },
    range: Span { first: from.up, last: to.down },
    method: if @exhaustive { :exhaustive } else { :filtered },
    limit: @limit,
  }
}
