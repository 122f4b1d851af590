fn read_half(text: [u8]) -> List<Entry> { parse(:binary16, text, 0) }

const one_gives_two = Entry { input: 0x3c00, value: :float(0x4000) }

test "blanks, comments and a carriage return before the newline are ignored" {
  text = each("1 2", "1\t2\n", " \t1 \t 0x1p1\t \r\n", "\n\r\n \t\n# 3 4\n\t#\n1 2\n# The end")
  expect read_half(text) == [one_gives_two]
  expect read_half(concat(["# caf", [u8(0xe9)], "\n1 2\n"])) == [one_gives_two]
}

test "inputs needn't be sorted or distinct" {
  expect read_half("2 1\n1 1\n-0 1\n0 1\n2 1\n").map(entry => entry.input)
    == [0x4000, 0x3c00, 0, 0, 0x4000]
}

fn value_of(word: Str) -> Value { read_half("1 {word}")[0].value }

test "a result may be infinite, nan or either zero" {
  expect value_of(each("inf", "+Inf", "INF")) == :float(0x7c00)
  expect value_of("-iNf") == :float(-0x7c00)
  expect value_of(each("nan", "-NaN", "+NAN")) == :nan
  expect value_of(each("0", "+0.0", "0e-99")) == :float(0)
  expect value_of(each("-0", "-0.0e9", "-0x0p+0")) == :negative_zero
}

test "a number has to be exactly a float" {
  word = each("0.1", "2049", "65536", "1e999", "0x1p-25", "-1e-999", "infinity", "nan(1)", "+-inf")
  expect read_half("{word} 1") fails BadLine { number: 1, problem: :bad_input }
  expect read_half("1 {word}") fails BadLine { number: 1, problem: :bad_result }
}

test "an input has to be finite" {
  expect read_half("{each("inf", "-inf", "nan")} 1") fails BadLine { problem: :bad_input, .. }
}

test "a line has two words, and no other kind of space" {
  expect read_half(
    each("1", "1 2 3", "1 2 # why", "1,2", "1\u{c}2", "1 2\r3 4\r", "\r\r\n")
  ) fails BadLine { number: 1, problem: :not_a_pair }
  expect read_half(each("1 2\r", "1 2\r\r\n", "1 2\r \n")) fails BadLine {
    problem: :bad_result,
    ..,
  }

  expect read_half("\u{feff}1 2\n") fails BadLine { problem: :bad_input, .. }
}

test "the first bad line is reported, counting every line" {
  text = "# log\n\n{"1 2\r\n".repeat(500)}1 x\n{"y 2\n".repeat(500)}"
  expect parse(:binary16, text, 1000) fails BadLine { number: 1503, problem: :bad_result }
}

test "what's printed reads back" (format: Format, input_draw: Int, result_draw: Int) {
  input = input_draw % format.infinity()
  values: List<Value> = [:float(result_draw % (format.infinity() + 1)), :negative_zero, :nan]
  for value in values {
    expect parse(format, "{format.hex(input)} {value.hex(format)}", 0) == [Entry { input, value }]
  }
}

type Content = result(input: u8) | blank | comment(List<u8>)
data LineDraw { is_indented: Bool, content: Content, has_return: Bool }
type LogDraw = List<LineDraw> where it.size <= 6

// Returns a good log, and the results that were written to it.
fn write_log(lines: LogDraw, has_last_ending: Bool) -> (List<u8>, List<Entry>) {
  var text = List<u8>(), written = List<Entry>()
  for i, line in lines {
    if line.is_indented { text.extend(" \t") }
    match line.content {
      :result(input) => {
        text.extend("{Format.binary16.hex(input)} 2")
        written.push(Entry { input, value: :float(0x4000) })
      }
      :blank => {}
      :comment(bytes) => text.extend(concat(["#", bytes.filter(b => b != '\r' and b != '\n')]))
    }

    if i + 1 < lines.size or has_last_ending {
      text.extend(if line.has_return { "\r\n" } else { "\n" })
    }
  }

  (text, written)
}

fn bad_line_in(text: [u8]) -> Int? {
  _ = read_half(text) catch bad { return bad.number }
  none
}

test "every result is read, unless a lone carriage return anywhere has its line refused" (
  lines: LogDraw,
  has_last_ending: Bool,
) {
  (text, written) = write_log(lines, has_last_ending)
  expect read_half(text) == written
  for at in 0..=text.size {
    (before, after) = (text[..at], text[at..])
    changed = concat([before, "\r", after])
    if after.starts_with("\n") and not before.ends_with("\r") {
      expect read_half(changed) == written
    } else {
      expect bad_line_in(changed) == before.count(b => b == '\n') + 1
    }
  }
}

test "any bytes are read or refused" (format: Format, text: List<u8>) {
  _ = parse(format, text, 0) catch bad { expect 1 <= bad.number <= text.count(b => b == '\n') + 1 }
}
