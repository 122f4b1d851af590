// How a run ends, and its exit code. std/cli has its own, which are 2 for a bad command line and 0
// for `--help`.
pub table Exit   | code: u8 {
  success        | 0
  output_lost    | 1
  file_refused   | 2
  log_failed     | 3  // A result is wrong or missing.
  nothing_listed | 3  // The results were judged with a search that lists no input.
}

// Says why on standard error, and returns this exit.
pub fn Exit.because(self, reason: LogLine) -> Exit {
  Log.line("hardround: {reason}")
  self
}
