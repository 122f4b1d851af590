// Reads a file of a routine's results, in which each line has an input and its result.
import parallel
import ./formats { Format, Ordinal }
import ./literal

// What a routine can return. A float may be infinite, and the ordinal 0 is +0.
pub type Value = float(Ordinal) | negative_zero | nan

// The input is finite, and its two zeros are one.
pub data Entry { input: Ordinal, value: Value }

pub table Problem | message: LogLine {
  not_a_pair      | "expected an input and its result"
  bad_input       | "the input isn't exactly a finite float of the format"
  bad_result      | "the result isn't inf, nan or exactly a float of the format"
  bad_comment     | "the comment has a carriage return with no newline after it"
}

pub data BadLine { number: Int, problem: Problem }

const blanks = ascii_set(" \t")

pub fn Value.hex(self, format: Format) -> Text {
  match self {
    :float(ordinal) => format.hex(ordinal)
    :negative_zero => "-0x0p+0"
    :nan => "nan"
  }
}

// Reads some whole lines on all cores, and fails for the first that's bad. They come after
// `lines_before` others.
pub fn parse(format: Format, text: [u8], lines_before: Int) -> List<Entry> fails BadLine {
  lines = text.split('\n').list()
  entries = parallel.filled_by(lines.size, i => {
    has_newline = i + 1 < lines.size
    line = if has_newline { lines[i].strip_suffix("\r") else lines[i] } else { lines[i] }
    parse_line(format, line) catch problem {
      fail BadLine { number: lines_before + i + 1, problem }
    }
  })

  entries.filter_map(entry => entry)
}

// Returns none for a blank line or a comment.
fn parse_line(format: Format, line: [u8]) -> Entry? {
  trimmed = line.trim_chars(blanks)
  if trimmed.is_empty() { return none }
  if trimmed.starts_with("#") {
    // What follows a carriage return looks like a line of its own, and could be a result.
    if trimmed.find('\r') is not none { fail Problem.bad_comment }
    return none
  }

  gap = trimmed.find_in(blanks) else fail Problem.not_a_pair
  (first, second) = (trimmed[..gap], trimmed[trimmed.skip(gap, blanks)..])
  if second.find_in(blanks) is not none { fail Problem.not_a_pair }
  input = parse_float(format, first) else fail Problem.bad_input
  value = parse_value(format, second) else fail Problem.bad_result
  Entry { input, value }
}

fn parse_value(format: Format, word: [u8]) -> Value? {
  is_negative = word.starts_with("-")
  unsigned = word.strip_prefix("-") else word.strip_prefix("+") else word
  if unsigned.equals_no_case_ascii("nan") { return :nan }
  if unsigned.equals_no_case_ascii("inf") {
    return :float(if is_negative { -format.infinity() } else { format.infinity() })
  }

  ordinal = try parse_float(format, word)
  if ordinal == 0 and is_negative { :negative_zero } else { :float(ordinal) }
}

// Returns none unless the number is exactly a finite float.
fn parse_float(format: Format, word: [u8]) -> Ordinal? {
  bracket = try literal.parse(format, try word.utf8())
  if bracket.down == bracket.up { bracket.down } else { none }
}
