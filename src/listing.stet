// Writes the lines for near misses straight into bytes, since a long list has millions.
//
// Neighboring floats differ only in their last digits. So a float's text is copied from that of an
// earlier one, and just those digits are worked out.
import ./cases { Boundary }
import ./formats { Format, Ordinal }
import ./rounding { Position }

// A short text, padded so that it's quick to copy.
const word_room = 32
data Word { bytes: [u8; word_room], size: Int where 0 <= it <= word_room }

fn Word.of(text: Str) -> Word {
  var bytes = [u8(0); word_room]
  bytes[..text.size].copy_from(text.bytes)
  Word { bytes, size: text.size }
}

// A line has "near ", four floats and an ending.
const line_room = 5 + 5 * word_room
type Column = Int where 0 <= it <= line_room

fn ending(extra_bits: Int, boundary: Boundary) -> Word { Word.of("{extra_bits} {boundary.name}\n") }

const common_endings: List<Word> = List.filled_by(128, i => ending(i / 2, Boundary.all[i % 2]))

// The text of the floats that share all but their last 32 bits or fewer.
data Template {
  // What they share, or none if the word is only for one float.
  key: Int? = none,
  word: Word = Word.of(""),
  // Where their last digits begin, and the eight bytes from there on, with zeros for those digits.
  digits_at: Int where 0 <= it <= word_room - 8 = 0,
  around_digits: u64 = 0,
}

// Lines, followed by room for more.
pub type Listing {
  format: Format,
  last_bits: Int where 1 <= it <= 32,
  digit_mask: u64,
  inputs: Template = Template {},
  answers: Template = Template {},
  buffer: List<u8> = [],
  size: Size = 0,
  pub readonly line_count: Int = 0,
}

pub fn Listing.new(format: Format) -> Listing {
  last_bits = min(format.precision - 1, 32)
  Listing { format, last_bits, digit_mask: u64.max_value() >> (64 - 8 * last_bits.ceil_div(4)) }
}

pub fn Listing.bytes(self) -> [u8] { @buffer[..@size] }

// Makes room for this many more lines of the usual length.
pub fn Listing.make_room(edit self, lines: Size) {
  if lines > 0 {
    @buffer.grow_to(@size + lines * (50 + @format.precision) + line_room, 0)
  }
}

pub inline fn Listing.add(
  edit self,
  input: Ordinal,
  answer: Position,
  boundary: Boundary,
  extra_bits: Int,
) {
  if @buffer.size - @size < line_room { @make_room(1 + @line_count / 8) }
  (format, last_bits, digit_mask) = (@format, @last_bits, @digit_mask)
  edit line = @buffer[@size..@size + line_room]
  line[..5].copy_from("near ")
  var at: Column = 5
  at = @inputs.write(format, last_bits, digit_mask, input, edit line, at)
  at = @answers.write(format, last_bits, digit_mask, answer.nearest(), edit line, at)
  at = @answers.write(format, last_bits, digit_mask, answer.down(), edit line, at)
  at = @answers.write(format, last_bits, digit_mask, answer.up(), edit line, at)
  if 0 <= extra_bits < 64 {
    @size += common_endings[2 * extra_bits + Int(boundary)].write(edit line, at)
  } else {
    @size += ending(extra_bits, boundary).write(edit line, at)
  }

  @line_count += 1
}

// Returns where the word ends.
inline fn Word.write(self, edit line: [u8], at: Column) -> Column {
  line[at..at + word_room].copy_from(@bytes)
  at + @size
}

// Writes a float and a space, and returns where they end.
inline fn Template.write(
  edit self,
  format: Format,
  last_bits: Int,
  digit_mask: u64,
  float: Ordinal,
  edit line: [u8],
  at: Column,
) -> Column {
  magnitude = float.abs()
  key = (magnitude >> last_bits) ^ (float >> 63)
  if @key != key {
    @word = Word.of("{format.hex(float)} ")

    // A subnormal's digits are shifted, and zero and infinity have none.
    if not format.binade_size() <= magnitude < format.infinity() {
      @key = none
      return @word.write(edit line, at)
    }

    @key = key
    @digits_at = "0x1.".size + Int(float < 0) + (format.precision - 1 - last_bits) / 4
    @around_digits = @word.bytes.load_le64(@digits_at) & ~digit_mask
  }

  end = @word.write(edit line, at)
  digits = hex_digits(u32.wrap(magnitude <<% (32 - last_bits)))
  line.store_le64(at + @digits_at, @around_digits | (digits & digit_mask))
  end
}

// Returns eight digits, with the first in the lowest byte.
inline fn hex_digits(n: u32) -> u64 {
  halves = (u64(n) | (u64(n) << 16)) & 0x0000_ffff_0000_ffff
  bytes = (halves | (halves <<% 8)) & 0x00ff_00ff_00ff_00ff
  nibbles = ((bytes | (bytes <<% 4)) & 0x0f0f_0f0f_0f0f_0f0f).swap_bytes()
  is_letter = ((nibbles + 0x0606_0606_0606_0606) >> 4) & 0x0101_0101_0101_0101
  nibbles + 0x3030_3030_3030_3030 + is_letter * u64('a' - '9' - 1)
}
